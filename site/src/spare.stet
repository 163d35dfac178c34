// A spare copy of the save. A browser can take a minute to write the save itself to the disk, but
// writes a file at once.
//
// Each copy has a number as its file's name, and the latest number is noted beside the save. A kill
// that takes work from the save takes that note too, so it leaves a copy with a higher number.

const file_key = "spare"
const number_key = "spare.number"

pub type Spare = nothing_newer | newer(Text) | out_of_reach

fn noted_number() -> Int { Storage.get(:local, number_key)?.to_int() else 0 }

pub fn read() -> Spare {
  match await Storage.get_file(file_key) {
    :found(file) if (Files.name(file).to_int() else 0) > noted_number() =>
      :newer(await Files.read_text(file) else "")
    :found(_) | :missing => :nothing_newer
    :failed(_) => :out_of_reach
  }
}

// Returns false if the browser refuses.
pub fn write(save: Str) -> Bool {
  // The clock keeps it above the number of a copy whose note was lost.
  number = "{max(noted_number() + 1, Clock.now().ms())}"
  Storage.set(:local, number_key, number)
    and await Storage.set_file(file_key, Files.from_bytes(number, "application/json", save))
}
