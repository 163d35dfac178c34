// The case that this tab has open, and the work that's been done on it.
import ./address
import ./save
import ./spare

pub live id = address.linked else save.book.latest
pub live is_hard = @id.series == :hard
pub live inquiry = save.book.inquiry_into(@id)

// The address always names the case, so that it can be shared, and so that each tab keeps its own.
// The save notes it too, for an address that names none.
task take_up_case {
  restart on address.linked

  // The latest case is read from the save, which may be damaged. After a kill, only the spare copy
  // may know it.
  save.catch_up()
  if address.linked is none { await until not spare.is_awaited }
  opened = @id
  if address.linked is none { address.correct_to(opened) }
  if save.book.latest != opened { save.change(it => it.latest = opened) }
}
