// Reads a save that may be damaged, one case at a time.
import json { Node }
import ./casebook { Casebook }
import ./dealer { CaseNumber }
import ./inquiry { Inquiry }

// One case of a save. A part that can't be read is none.
data Entry { number: CaseNumber?, inquiry: Inquiry? }

// These leave a fault inside an entry to be found when that entry is read.
const lenient = json.Options { allow_duplicates: true, keep_deeper_raw: true }

// Returns none if any of it is damaged.
pub fn read_if_sound(text: Str) -> Casebook? {
  json.decode_strict<Casebook>(text) catch _ {
    // This slower way is for a save with unknown fields, which may do no harm.
    book = try json.try_decode<Casebook>(text)
    if salvage(text) == book { book } else { none }
  }
}

// All that can still be read.
pub fn salvage(text: Str) -> Casebook {
  save = json.parse_with(text, lenient) catch _ { return Casebook {} }
  entries = split(save.root()) else return Casebook {}
  latest = decode<CaseNumber>(save.at("latest")) else 1
  Casebook { latest, inquiries: gather(entries) }
}

fn decode<T: json.Json + Owned>(node: Node) -> T? {
  node.decode<T>() catch _ { none }
}

// Returns none if the cases can't be told apart.
fn split(save: Node) -> List<Entry>? {
  var entries = List<Entry>()
  for member in try save.as_object() {
    if member.name == "inquiries" { entries += (try member.value.as_list()).map(read_entry) }
  }

  entries
}

fn read_entry(node: Node) -> Entry {
  if decode<(CaseNumber, Inquiry)>(node) is some((number, inquiry)) {
    return Entry { number, inquiry }
  }

  Entry { number: decode<CaseNumber>(node.item(0)), inquiry: none }
}

// If damage has given two entries one number, a closed case is kept before an open one, since it
// has the stars. Otherwise the first is.
fn gather(entries: [Entry]) -> Map<CaseNumber, Inquiry> {
  var kept = Map<CaseNumber, Inquiry>()
  for entry in entries {
    Entry { number: some(number), inquiry: some(inquiry) } = entry else continue
    if kept.get(number) is some(first) and (inquiry.is_open() or not first.is_open()) { continue }
    kept[number] = inquiry
  }

  kept
}
