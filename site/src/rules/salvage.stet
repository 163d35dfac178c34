// Reads a save that may be damaged.
import json
import ./casebook { Casebook }

pub fn salvage(text: Str) -> Casebook { json.try_decode<Casebook>(text) else Casebook {} }
