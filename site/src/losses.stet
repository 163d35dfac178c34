// Tells the player what work a damaged save has lost, or a killed browser could.
import ./desk/save
import ./desk/spare
import ./wording

pub view Losses() {
  if save.book.losses.is_empty() { return }

  <Message
    on.dismiss={
      save.dismiss_losses()
      if save.book.losses.is_empty() { Window.focus("title") }
    }
  >
    {wording.lost_work(save.book.losses)}
  </Message>
}

pub view SpareWarning() {
  var is_dismissed = false

  if not spare.has_failed or @is_dismissed { return }

  <Message
    on.dismiss={
      @is_dismissed = true
      Window.focus("title")
    }
  >
    "The spare copy of your saved game couldn’t be used. Without it, a crash of the browser can "
    "undo the last minute of your work."
  </Message>
}

view Message(children: view(), on.dismiss) {
  <div class="losses light">
    <p role="alert">children()</p>
    <button on.click={on.dismiss()}>"Dismiss"</button>
  </div>
}
