// The verdict on a closed case, and the chain of clues that settles it.
import icons { Icon }
import ./desk/current
import ./desk/playback
import ./rules/mystery { Mystery }
import ./rules/timeline { Event }
import ./rules/verdict { Verdict }
import ./shoe { Shoe }
import ./wording

const ordinals: [Str] = [
  "first", "second", "third", "fourth", "fifth", "sixth", "seventh", "eighth",
]

fn ordinal(position: Int, event_count: Int) -> Str {
  if position == event_count - 1 { "last" } else { ordinals[position] }
}

table headline(is_right: Bool, is_proved: Bool, has_true_timeline: Bool) -> Str {
  false | _     | _     => "The wrong name"
  _     | false | _     => "Right, but not proved"
  _     | _     | false => "Case proved"
  _     | _     | _     => "A flawless case"
}

fn proof_remark(verdict: Verdict) -> Text {
  if verdict.is_proved() { return "The patches you swept prove it." }
  "Your clues didn’t rule out {wording.either(verdict.rivals.map(it => it.person))}."
}

pub view Report(verdict: Verdict, mystery: Mystery) {
  <section class="verdict" aria-label="The verdict">
    <h2 id="verdict" tabindex="-1">
      {headline(verdict.is_right, verdict.is_proved(), verdict.has_true_timeline)}
    </h2>
    <p>
      <b>{mystery.answer.person.full_name}</b>
      {wording.leg_phrase(", ", mystery.answer, after: ",")}
      " was the last to leave the greenhouse."
    </p>
    <ul>
      <Mark is_earned={verdict.is_right}>"You named {verdict.accused.full_name}."</Mark>
      <Mark is_earned={verdict.is_proved()}>{proof_remark(verdict)}</Mark>
      <Mark is_earned={verdict.has_true_timeline}>
        if verdict.has_true_timeline {
          "Your whole timeline was right."
        } else {
          "Your timeline was out of order."
        }
      </Mark>
    </ul>
  </section>
  <section class="truth" class.hard={current.is_hard} aria-label="What really happened">
    <h2>"What really happened"</h2>
    <ol>
      for position, entry in mystery.night.order.events key position {
        <Happening mystery={mystery} position={position} entry={entry}/>
      }
    </ol>
  </section>
}

view Mark(is_earned: Bool, children: view()) {
  <li class.earned={is_earned}>
    <span class="star" role="img" aria-label={if is_earned { "A star" } else { "No star" }}>
      <Icon name={icons.star}/>
    </span>
    children()
  </li>
}

view Happening(mystery: Mystery, position: Int, entry: Event) {
  live guessed = current.inquiry.timeline.position(entry)

  <li
    aria-current={if playback.playing?.current() == position { "step" } else { none }}
    class.answer={entry == :crossing(mystery.answer)}
  >
    match entry {
      :crossing(crossing) => <Shoe person={crossing.person}/>
      :shower => <Icon name={icons.cloud_rain}/>
    }
    <div>
      <b>{wording.title(entry)}</b>
      if @guessed != position {
        <em>" you said {ordinal(@guessed, mystery.night.order.events.size)}"</em>
      }
      <small>
        if position == 0 {
          "First across the courtyard."
        } else {
          {wording.explain(mystery.chain[position - 1])}
        }
      </small>
    </div>
  </li>
}
