// The saved game, which every tab shares, and its mending.
import storage
import ../rules/casebook { Casebook }
import ../rules/salvage { read_if_sound, salvage }

const save_key = "casebook"

// The slot refuses a damaged save, and so keeps that text aside before it saves over it.
live saved = storage.slot(save_key, Casebook {}, from_text: read_if_sound)
var last_mended: Text? = none

// The save as this tab last saw it, which is what the page draws.
pub live book = @saved.value

// Without this, damage from another tab would be drawn as an empty casebook.
live other_tabs = storage.watch(save_key, on.outside_change: catch_up())

// Reads the save again, and replaces a damaged one with what can be salvaged from it. Until then,
// `book` is empty if the save is damaged, and out of date if this tab hasn't heard of a change.
internal fn catch_up() {
  @saved.read_again()
  if not @saved.is_unreadable { return }
  text = Storage.get(:local, save_key) else return

  // With no room to save, the damaged text stays where it is, and play goes on in the slot.
  if @saved.has_failed and text == @last_mended { return }
  @saved.set(salvage(text))
  @last_mended = text
}

// This starts from the newest save, or it would write over the work that this tab has missed.
internal fn change(make_change: pure fn(edit Casebook)) {
  catch_up()
  @saved.change(make_change)
}

// This is none if nothing has been saved, or if there was no room for the latest change.
internal fn stored_text() -> Text? {
  if @saved.has_failed { none } else { Storage.get(:local, save_key) }
}

// A loss that the player hasn't yet been shown keeps the message up.
pub fn dismiss_losses() {
  shown = @book.losses
  change(it => if it.losses == shown { it.losses.clear() })
}
