// Puts back the work that a killed browser has taken from the save, from a spare copy of it.
import ./casebook { Casebook }
import ./dealer { CaseId }
import ./inquiry { Inquiry }
import ./mystery { sweep_limit }

// The spare is newer than the save that the page `opened` with. It takes a moment to read, and the
// player may have added to `book` meanwhile.
pub fn recover(edit book: Casebook, spare: Casebook, opened: Casebook) {
  claim every id, kept in spare.inquiries {
    book.inquiries.get(id) == match (old book).inquiries.get(id) {
      some(own) => rejoin(kept, own, opened.inquiry_into(id))
      none => kept
    }
  }

  // No other case is touched, and no report of lost work is dropped.
  claim every id: CaseId {
    spare.inquiries.has(id) or book.inquiries.get(id) == (old book).inquiries.get(id)
  }

  claim every loss in (old book).losses + spare.losses { book.losses.has(loss) }

  for id, kept in spare.inquiries {
    book.inquiries[id] = match book.inquiries.get(id) {
      some(own) => rejoin(kept, own, opened.inquiry_into(id))
      none => kept
    }
  }

  book.losses += spare.losses.filter(loss => not book.losses.has(loss))
  book.latest = spare.latest
}

// One case's work, as the spare has `kept` it, and as the save has it now and had it at `first`.
fn rejoin(kept: Inquiry, own: Inquiry, first: Inquiry) -> Inquiry {
  // A case whose answer has been shown is never reopened, and only the first name counts.
  claim if not kept.is_open() { result == kept }
  claim if kept.is_open() and not own.is_open() { result == own }

  // An open one loses no sweep while there's room for it, and has the latest move.
  claim if kept.is_open() and own.is_open() {
    result.is_open()
      and kept.swept.is_prefix_of(result.swept)
      and (result.swept.size == sweep_limit or own.swept.all(patch => result.swept.has(patch)))
      and result.timeline
        == if own.timeline == first.timeline { kept.timeline } else { own.timeline }
  }

  // Nothing is uncovered that the player didn't sweep, and no sweep is charged twice.
  claim every patch in result.swept { kept.swept.has(patch) or own.swept.has(patch) }
  claim if own.is_open() and own.swept.all(patch => kept.swept.has(patch)) {
    result.swept == kept.swept
  }

  if not kept.is_open() { return kept }
  if not own.is_open() { return own }
  var joined = kept
  for patch in own.swept { _ = joined.sweep(patch) }
  if own.timeline != first.timeline { joined.arrange(own.timeline) }
  joined
}
