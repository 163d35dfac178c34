// The list of cases, a dozen at a time, with how each one went.
import icons { Icon }
import widgets/dialog
import ./desk
import ./rules/dealer { CaseNumber, last_case, ordinary }

const shelf_size = 12

pub view Shelf(on.close) {
  var first = (desk.id.number - 1) / shelf_size * shelf_size + 1
  live last = min(@first + shelf_size - 1, last_case)

  <dialog.Dialog class="light" aria-label="Casebook" on.close={on.close()}>
    <h2>"Casebook"</h2>
    <p>"A case is the same for everyone, so you can send its address to a friend."</p>
    <nav>
      for number in @first..=@last { <CaseFile number={number} on.open={on.close()}/> }
    </nav>
    <footer>
      <button
        class="icon"
        aria-label="Earlier cases"
        disabled={@first == 1}
        on.click={@first -= shelf_size}
      >
        <Icon name={icons.chevron_left}/>
      </button>
      <button
        class="icon"
        aria-label="Later cases"
        disabled={@last == last_case}
        on.click={@first += shelf_size}
      >
        <Icon name={icons.chevron_right}/>
      </button>
      <button class="end" on.click={on.close()}>"Close"</button>
    </footer>
  </dialog.Dialog>
}

view CaseFile(number: CaseNumber, on.open) {
  live inquiry = desk.book.inquiry_into(ordinary(number))

  <a href="?case={number}" class.current={number == desk.id.number} on.click={on.open()}>
    <b>"No. {number} "</b>
    if desk.verdict_on(ordinary(number)) is some(verdict) {
      <span class="stars" role="img" aria-label={verdict.stars().with_noun("star", "stars")}>
        {"★".repeat(verdict.stars()) + "☆".repeat(3 - verdict.stars())}
      </span>
    } else if @inquiry.swept.is_empty() {
      <small>"unswept"</small>
    } else {
      <small>"{@inquiry.swept.size} swept"</small>
    }
  </a>
}
