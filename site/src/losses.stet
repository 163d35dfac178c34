// Tells the player what work a damaged save has lost.
import ./desk
import ./wording

pub view Losses() {
  if desk.book.losses.is_empty() { return }

  <div class="losses light">
    <p role="alert">{wording.lost_work(desk.book.losses)}</p>
    <button on.click={desk.dismiss_losses()}>"Dismiss"</button>
  </div>
}
