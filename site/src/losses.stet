// Tells the player what work a damaged save has lost, or a killed browser could.
import ./desk/save
import ./desk/spare
import ./wording

pub view Losses() {
  if save.book.losses.is_empty() { return }

  <div class="losses light">
    <p role="alert">{wording.lost_work(save.book.losses)}</p>
    <button
      on.click={
        save.dismiss_losses()
        if save.book.losses.is_empty() { Window.focus("title") }
      }
    >
      "Dismiss"
    </button>
  </div>
}

pub view SpareWarning() {
  var is_dismissed = false

  if not spare.has_failed or @is_dismissed { return }

  <div class="losses light">
    <p role="alert">
      "The spare copy of your saved game couldn’t be used. Without it, a crash of the browser can "
      "undo the last minute of your work."
    </p>
    <button
      on.click={
        @is_dismissed = true
        Window.focus("title")
      }
    >
      "Dismiss"
    </button>
  </div>
}
