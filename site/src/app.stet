import icons { Icon }
import ./accusation { Accusation }
import ./courtyard { Courtyard }
import ./desk/address
import ./desk/current
import ./desk/envelope { Envelope }
import ./desk/evidence
import ./desk/playback
import ./desk/save
import ./help { Help }
import ./lens { Lens }
import ./losses { Losses, SpareWarning }
import ./picture/replay { from_nightfall }
import ./report { Report }
import ./rules/dealer
import ./rules/mystery { Mystery, sweep_limit }
import ./rules/verdict { Verdict }
import ./shelf { Shelf }
import ./timetable { Timetable }
import ./wording

// No view deals a case for itself, or has a made-up inquiry judged, to see what the desk keeps from
// it.
claim never uses dealer.deal except [Envelope.new, evidence.verdict_on]

// These are safe to read the night. Before you list another, give it a claim in secrecy.stet.
claim never uses Envelope.open except [
  evidence.read_routes,
  evidence.read_suspects,
  evidence.read_clues,
  evidence.read_footfalls,
  evidence.read_outcome,
  evidence.read_solution,
  evidence.look_at,
]

view Page() {
  <main class="dark">
    <Masthead/>
    <Losses/>
    <SpareWarning/>
    <div class="scene">
      if evidence.solution is some(mystery) { <Rings mystery={mystery}/> } else { <Sweeps/> }
      <Courtyard key={current.id}/>
    </div>
    // The key drops whatever was half done here, such as a chosen name, when the case changes.
    <aside key={current.id} class="notebook light" aria-label="Notebook">
      if evidence.outcome is some(verdict) and evidence.solution is some(mystery) {
        <Report verdict={verdict} mystery={mystery}/>
        <Afterword verdict={verdict}/>
      } else {
        <Lens/>
        <Timetable/>
        <Accusation/>
      }
    </aside>
  </main>
}

view Masthead() {
  var shows_shelf = false
  var shows_help = false

  <header>
    <h1 id="title" tabindex="-1">"Who Crossed the Courtyard Last"</h1>
    <button class="ghost" on.click={@shows_shelf = true}>
      <Icon name={icons.book_open}/>{wording.case_title(current.id)}
    </button>
    <button class="ghost" on.click={@shows_help = true}>
      <Icon name={icons.footprints}/>"How to play"
    </button>
  </header>
  if @shows_help { <Help on.close={@shows_help = false}/> }
  if @shows_shelf { <Shelf on.close={@shows_shelf = false}/> }
}

view Sweeps() {
  live left = current.inquiry.sweeps_left()

  <p class="caption sweeps">
    <span class="tally">
      <span role="status">"{@left.with_noun("sweep", "sweeps")} left"</span>
      for index in 0..sweep_limit {
        <span class="pip" class.spent={index >= @left}><Icon name={icons.leaf}/></span>
      }
    </span>
    <span class="question">
      if @left == 0 {
        "The broom is worn out. It’s time to give a name."
      } else {
        "Who was the last to leave the greenhouse?"
      }
    </span>
  </p>
}

view Rings(mystery: Mystery) {
  live patches = mystery.key_patches()
  live found = @patches.count(patch => current.inquiry.swept.has(patch))

  <p class="caption">
    if playback.playing is none {
      <span>
        "The {@patches.size} ringed patches settle the night. You swept {@found} of them."
      </span>
      if not current.inquiry.swept.is_empty() { " Squares mark your sweeps." }
    } else {
      "Last night, in the courtyard…"
    }
  </p>
}

view Afterword(verdict: Verdict) {
  <footer>
    <button
      on.click={
        if playback.playing is none { playback.start(from_nightfall) } else { playback.stop() }
      }
    >
      if playback.playing is none { "Replay the night" } else { "Skip to morning" }
    </button>
    <button class="primary" on.click={address.open_case(save.book.next_after(current.id))}>
      "Next case"
    </button>
  </footer>
  if not current.is_hard and verdict.stars() == 3 {
    <button on.click={address.open_case(save.book.first_open_hard_case())}>
      "Try a hard case"
    </button>
  }
}
