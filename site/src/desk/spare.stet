// A spare copy of the save, which puts back the work that a killed browser has lost. A browser can
// take a minute to write the save itself to the disk, but writes a file at once.
//
// Each copy has a number as its file's name, and the latest number is noted beside the save. A kill
// that takes work from the save takes that note too, so it leaves a copy with a higher number.
import ../rules/casebook { Casebook }
import ../rules/recovery { recover }
import ../rules/salvage { read_if_sound, salvage }
import ./address
import ./save

const file_key = "spare"
const number_key = "spare.number"

// Until the last copy has been read, this holds the save as the page found it.
type Standing =
  | starting
  | reading(opened: Casebook)
  // The browser wouldn't open the copy. It may still have work that the save lacks, so it's never
  // written over, and the reading is tried again at each change.
  | out_of_reach(opened: Casebook)
  | in_use
  // Copies are being made, but one has been out of reach, damaged or refused since the page opened.
  | in_use_after_a_fault

var standing = Standing.starting

// Whether the first try at reading the copy is still under way.
internal live is_awaited = @standing is :starting | :reading(_)
pub live has_failed = @standing is :out_of_reach(_) | :in_use_after_a_fault

task keep_spare {
  restart on save.book

  // A damaged save must neither be copied, nor be taken for an empty one as the page opens.
  save.catch_up()
  if @standing is :starting { @standing = :reading(save.book) }
  if @standing is :reading(opened) | :out_of_reach(opened) { await take_in_copy(opened) }
  if @standing is :out_of_reach(_) { return }
  text = save.stored_text() else return
  if not await write_copy(text) { @standing = :in_use_after_a_fault }
}

fn take_in_copy(take opened: Casebook) {
  var has_fault = @has_failed
  match await read_copy() {
    :nothing_newer => {}
    :newer(text) => {
      sound = read_if_sound(text)
      if sound is none { has_fault = true }

      // A case that a damaged copy has lost doesn't start afresh, since the save still has it.
      var kept = sound else Casebook { ..salvage(text), losses: [] }
      kept.latest = address.linked else kept.latest
      save.change(it => recover(edit it, kept, opened))
    }
    :refused => {
      @standing = :out_of_reach(opened)
      return
    }
  }

  @standing = if has_fault { :in_use_after_a_fault } else { :in_use }
}

type Found = nothing_newer | newer(Text) | refused

fn noted_number() -> Int { Storage.get(:local, number_key)?.to_int() else 0 }

fn read_copy() -> Found {
  match await Storage.get_file(file_key) {
    :found(file) if (Files.name(file).to_int() else 0) > noted_number() =>
      :newer(await Files.read_text(file) else "")
    :found(_) | :missing => :nothing_newer
    :failed(_) => :refused
  }
}

// Returns false if the browser refuses.
fn write_copy(text: Str) -> Bool {
  // The clock keeps it above the number of a copy whose note was lost.
  number = "{max(noted_number() + 1, Clock.now().ms())}"
  Storage.set(:local, number_key, number)
    and await Storage.set_file(file_key, Files.from_bytes(number, "application/json", text))
}
