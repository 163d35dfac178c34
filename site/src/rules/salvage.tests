import random
import ./cast { Person }
import ./inquiry { Inquiry }
import ./timeline { Timeline, all_events }
import ./yard { all_patches }

// Each row spoils an entry by replacing a piece of its text, in which N stands for its number.
table Damage       | piece: Str   | replacement: Str {
  no_such_patch    | `"column":`  | `"column":9`
  half_a_patch     | `"row":`     | `"rox":`
  too_many_sweeps  | `"swept":[`  | `"swept":[TWELVE`
  repeated_event   | `"shower"`   | `{"crossing":"cook"}`
  stranger         | `"groom"`    | `"butler"`
  no_timeline      | `"timeline"` | `"timelime"`
  repeated_field   | `"swept"`    | `"swept":[],"swept"`
  nested_too_deep  | `"shower"`   | `DEEP`
  not_an_inquiry   | `[N,`        | `[N,null,`
  number_too_small | `[N,`        | `[0,`
  number_too_large | `[N,`        | `[99999999999999999999999,`
  number_in_words  | `[N,`        | `["five",`
  no_number        | `[N,`        | `[`
}

data Draft { seed: u8, accused: Person?, damage: Damage? }

fn Draft.inquiry(self) -> Inquiry {
  var rng = random.new(@seed), inquiry = Inquiry()
  for patch in rng.sample(all_patches(), 1 + rng.below(12)) { _ = inquiry.sweep(patch) }
  events = rng.sample(all_events(), 7)
  inquiry.arrange(Timeline.from_events(events) else panic("it has every event"))
  if @accused is some(person) { inquiry.accuse(person) }
  inquiry
}

fn Draft.text(self, number: Int) -> Text {
  sound = "[N,{json.encode(@inquiry())}]"
  written = if @damage is some(damage) {
    sound.replace(damage.piece, damage.replacement)
  } else {
    sound
  }

  written
    .replace("N", "{number}")
    .replace("TWELVE", `{"column":1,"row":1},`.repeat(12))
    .replace("DEEP", "[".repeat(200) + "]".repeat(200))
}

// The cases are numbered from 1.
fn save_of(drafts: [Draft], latest: Str) -> Text {
  entries = List.filled_by(drafts.size, index => drafts[index].text(index + 1))
  "\{\"latest\":{latest},\"inquiries\":[{entries.join(",")}]}"
}

test "each sound case keeps all its work, and each damaged one starts afresh" (
  drafts: List<Draft>,
) {
  (latest, opened) = each(("77", 77), ("0", 1), ("1000000", 1), ("null", 1), ("[77]", 1))
  book = salvage(save_of(drafts, latest))
  expect book.latest == opened
  expect book.inquiries.size == drafts.count(draft => draft.damage is none)
  for index, draft in drafts {
    expect book.inquiry_into(index + 1)
      == if draft.damage is none { draft.inquiry() } else { Inquiry() }
  }
}

test "a sound save opens just as it was written, and a damaged one is never taken for sound" (
  drafts: List<Draft>,
) {
  text = save_of(drafts, "77")
  expect read_if_sound(text) == json.try_decode<Casebook>(text)
  expect (read_if_sound(text) is none) == drafts.any(draft => draft.damage is not none)
}

const open_case = Draft { seed: 1, accused: none, damage: none }
const closed_case = Draft { seed: 2, accused: :cook, damage: none }

test "an entry that has been given a closed case's number doesn't cost it its stars" {
  other = Draft { ..open_case, damage: each(none, Damage.stranger) }
  (first, second) = each((other, closed_case), (closed_case, other))
  book = salvage(save_of([first, second], "1").replace("[2,", "[1,"))
  expect book.inquiries.values() == [closed_case.inquiry()]
  expect book.losses == [:unnumbered_case]
}

test "each damaged case is reported, by its number if that can be read" (drafts: List<Draft>) {
  var lost = List<Loss>()
  for index, draft in drafts {
    match draft.damage else continue {
      :number_too_small | :number_too_large | :number_in_words | :no_number =>
        lost.push(:unnumbered_case)
      else => lost.push(:numbered_case(index + 1))
    }
  }

  expect salvage(save_of(drafts, each("77", "0"))).losses == lost
}

test "a save that's cut off anywhere is reported as all lost" {
  text = save_of([closed_case, open_case], "2")
  for size in 0..text.size {
    expect salvage(text.first_bytes(size)) == Casebook { losses: [:every_case] }
  }
}

test "no one wrong character loses work without a report" {
  text = save_of([closed_case, open_case], "2")
  written = salvage(text).inquiries
  replacement = each("", "x", "0", "9", " ", ",", "\"", "]", "}")
  for at in 0..text.size {
    damaged = text[..at] + replacement + text[at + 1..]

    // Nothing could notice damage that makes another sound save, such as a sweep one row along.
    if json.decode_strict<Casebook>(damaged) succeeds { continue }
    book = read_if_sound(damaged) else salvage(damaged)
    expect book.losses.is_empty() == (book.inquiries == written)
  }
}

test "a save that has no list of cases is reported as all lost" {
  text = each("", "null", "[]", `{"inquiries":7}`, `{"inquiries":{}}`, `{"inquiries":null}`)
  expect read_if_sound(text) is none and salvage(text) == Casebook { losses: [:every_case] }
}

test "a save with a field left out, or with one too many, opens as it always has" {
  closed = save_of([closed_case], "77")
  text = each(
    "\{}",
    `{"latest":5.0}`,
    closed.replace(`"latest"`, `"theme":1,"theme":2,"latest"`),
    closed.replace(`"swept"`, `"notes":"","swept"`),
    closed.replace(`"row"`, `"depth":2,"row"`),
    closed.replace(`"accused":"cook"`, `"accused":null,"notes":""`),
  )

  book = json.try_decode<Casebook>(text) else panic("the first version could read it")
  expect read_if_sound(text) == book and salvage(text) == book
}

test "a loss that hasn't been dismissed outlasts more damage" {
  text = json.encode(salvage(save_of([closed_case, Draft { ..open_case, damage: :stranger }], "1")))
  expect salvage(text.replace("groom", "butler")).losses == [:numbered_case(2), :numbered_case(1)]
  expect salvage(text.replace("numbered_case", "mud")).losses == [:unnumbered_case]
}
