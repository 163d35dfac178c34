// The list of cases, a dozen at a time, with how each one went.
import icons { Icon }
import widgets/dialog
import widgets/tabs
import ./desk/address
import ./desk/current
import ./desk/evidence
import ./desk/save
import ./rules/dealer { CaseId, Series, last_case }

const shelf_size = 12

table title_of(series: Series) -> Str {
  :ordinary => "Ordinary cases"
  :hard     => "Hard cases"
}

// A series opens at the case that's being played, or else at its start.
fn first_shown(series: Series) -> Int {
  if series == current.id.series {
    (current.id.number - 1) / shelf_size * shelf_size + 1
  } else {
    1
  }
}

pub view Shelf(on.close) {
  var series = current.id.series
  var first = first_shown(current.id.series)
  live last = min(@first + shelf_size - 1, last_case)

  <dialog.Dialog class="light" aria-label="Casebook" on.close={on.close()}>
    <h2>"Casebook"</h2>
    <p>"A case is the same for everyone, so you can send its address to a friend."</p>
    <tabs.Tabs
      id="series"
      aria-label="Series"
      items={Series.all}
      selected={@series}
      on.select={
        @series = value
        @first = first_shown(value)
      }
    >
      view label(tab) { {title_of(tab)} }
    </tabs.Tabs>
    <tabs.Panel id="series">
      <nav>
        for number in @first..=@last {
          <CaseFile id={CaseId { series: @series, number }} on.open={on.close()}/>
        }
      </nav>
    </tabs.Panel>
    <footer>
      <button
        class="icon"
        aria-label="Earlier cases"
        disabled={@first == 1}
        on.click={@first -= shelf_size}
      >
        <Icon name={icons.chevron_left}/>
      </button>
      <button
        class="icon"
        aria-label="Later cases"
        disabled={@last == last_case}
        on.click={@first += shelf_size}
      >
        <Icon name={icons.chevron_right}/>
      </button>
      <button class="end" on.click={on.close()}>"Close"</button>
    </footer>
  </dialog.Dialog>
}

view CaseFile(id: CaseId, on.open) {
  live inquiry = save.book.inquiry_into(id)

  <a href={address.address_of(id)} class.current={id == current.id} on.click={on.open()}>
    <b>"No. {id.number} "</b>
    if evidence.verdict_on(id) is some(verdict) {
      <span class="stars" role="img" aria-label={verdict.stars().with_noun("star", "stars")}>
        {"★".repeat(verdict.stars()) + "☆".repeat(3 - verdict.stars())}
      </span>
    } else if @inquiry.swept.is_empty() {
      <small>"unswept"</small>
    } else {
      <small>"{@inquiry.swept.size} swept"</small>
    }
  </a>
}
