// Reads a save that may be damaged, one case at a time.
import json { Json, Node }
import ./casebook { Casebook, Loss }
import ./dealer { CaseId, ordinary, starting_timeline }
import ./inquiry { Inquiry }

// One case of a save. A part that can't be read is none.
data Entry { id: CaseId?, inquiry: Inquiry? }

// These leave a fault inside an entry to be found when that entry is read.
const lenient = json.Options { allow_duplicates: true, keep_deeper_raw: true }

const all_lost = Casebook { losses: [:every_case] }

// Returns none if any of it is damaged.
pub fn read_if_sound(text: Str) -> Casebook? {
  written = json.decode_strict<Casebook>(text) catch _ {
    // This slower way is for a save with unknown fields, which may do no harm.
    book = try json.try_decode<Casebook>(text)
    return if salvage(text) == book { book } else { none }
  }

  if written.inquiries.all((id, inquiry) => suits(inquiry, id)) { written } else { none }
}

// All that can still be read, with a loss for all that can't.
pub fn salvage(text: Str) -> Casebook {
  save = json.parse_with(text, lenient) catch _ { return all_lost }
  book = gather(split(save.root()) else return all_lost)
  latest = decode<CaseId>(save.at("latest")) else ordinary(1)
  Casebook { ..book, latest, losses: earlier_losses(save.root()) + book.losses }
}

// A timeline with some other night's crossings couldn't be played, so it counts as damage.
fn suits(inquiry: Inquiry, id: CaseId) -> Bool {
  inquiry.timeline.has_events_of(starting_timeline(id))
}

fn Entry.is_whole(self) -> Bool { @id is not none and @inquiry is not none }

fn decode<T: Json + Owned>(node: Node) -> T? {
  node.decode<T>() catch _ { none }
}

// A field that may be left out would be lost unnoticed if its name were garbled.
fn may_be_garbled(record: Node, field: Str, other_fields: [Str]) -> Bool {
  members = record.as_object() else return false
  record.get(field) is none and members.list().any(member => not other_fields.has(member.name))
}

// Returns none if the cases can't be told apart.
fn split(save: Node) -> List<Entry>? {
  if may_be_garbled(save, "inquiries", ["latest", "losses"]) { return none }
  var entries = List<Entry>()
  for member in try save.as_object() {
    if member.name == "inquiries" { entries += (try member.value.as_list()).map(read_entry) }
  }

  entries
}

fn read_entry(node: Node) -> Entry {
  id = decode<CaseId>(node.item(0))
  if may_be_garbled(node.item(1), "accused", ["swept", "timeline"]) {
    return Entry { id, inquiry: none }
  }

  match decode<(CaseId, Inquiry)>(node) {
    some((its_id, inquiry)) if suits(inquiry, its_id) => Entry { id, inquiry }
    else => Entry { id, inquiry: none }
  }
}

// If the list of them is damaged too, there's no telling which case was lost.
fn earlier_losses(save: Node) -> List<Loss> {
  decode<List<Loss>>(save.get("losses") else return []) else [:unnumbered_case]
}

// If damage has given two entries one number, a closed case is kept before an open one, since it
// has the stars. Otherwise the first is. The other belonged to a case whose number is unknown.
fn gather(entries: [Entry]) -> Casebook {
  // Each entry is either kept or reported, and a case that starts afresh is named.
  claim result.inquiries.size + result.losses.size == entries.size
  claim every entry in entries {
    if entry.id is some(id) {
      result.inquiries.has(id) or result.losses.has(:numbered_case(id))
    }
  }

  // No case that can be read starts afresh.
  claim every entry in entries {
    if entry is Entry { id: some(id), inquiry: some(_) } { result.inquiries.has(id) }
  }

  // Each has all the work of an entry with its number.
  claim every id, inquiry in result.inquiries { entries.has(Entry { id, inquiry }) }

  var inquiries = Map<CaseId, Inquiry>(), losses = List<Loss>()
  for at, entry in entries {
    invariant inquiries.size + losses.size == entries[..at].count(it => it.is_whole())

    Entry { id: some(id), inquiry: some(inquiry) } = entry else continue
    if inquiries.get(id) is some(first) {
      losses.push(:unnumbered_case)
      if inquiry.is_open() or not first.is_open() { continue }
    }

    inquiries[id] = inquiry
  }

  losses += entries.filter(entry => not entry.is_whole()).map(entry => match entry.id {
    some(id) if not inquiries.has(id) => Loss.numbered_case(id)
    else => :unnumbered_case
  })

  Casebook { inquiries, losses }
}
