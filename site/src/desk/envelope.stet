// A case that has been dealt and sealed. The compiler can list who may call a function, though not
// who may read a live value, so evidence.stet keeps its night in one of these.
import ../rules/dealer { CaseId, deal }
import ../rules/mystery { Mystery }

pub type Envelope { mystery: Mystery }

pub fn Envelope.new(id: CaseId) -> Envelope { Envelope { mystery: deal(id) } }

// This has to stay the only way in. A claim in app.stet lists those who may call it.
pub fn Envelope.open(self) -> read Mystery { @mystery }
