import random
import ./cast { Person }
import ./dealer { CaseNumber, Series, hard }
import ./inquiry { Inquiry }
import ./timeline { Timeline }
import ./yard { all_patches }

// Each row spoils an entry by replacing a piece of its text, in which N stands for its number.
table Damage       | piece: Str   | replacement: Str {
  no_such_patch    | `"column":`  | `"column":9`
  half_a_patch     | `"row":`     | `"rox":`
  too_many_sweeps  | `"swept":[`  | `"swept":[TWELVE`
  repeated_event   | `"shower"`   | `{"crossing":"cook"}`
  stranger         | `"groom"`    | `"butler"`
  no_timeline      | `"timeline"` | `"timelime"`
  repeated_field   | `"swept"`    | `"swept":[],"swept"`
  nested_too_deep  | `"shower"`   | `DEEP`
  not_an_inquiry   | `[N,`        | `[N,null,`
  number_too_small | `[N,`        | `[0,`
  number_too_large | `[N,`        | `[99999999999999999999999,`
  number_in_words  | `[N,`        | `["five",`
  no_number        | `[N,`        | `[`
}

data Draft { seed: u8, accused: Person?, damage: Damage?, series: Series = :ordinary }

fn Draft.id(self, number: CaseNumber) -> CaseId { CaseId { series: @series, number } }

fn Draft.inquiry(self, number: CaseNumber) -> Inquiry {
  var rng = random.new(@seed), inquiry = Inquiry()
  for patch in rng.sample(all_patches(), 1 + rng.below(12)) { _ = inquiry.sweep(patch) }
  start = starting_timeline(@id(number)).events
  events = rng.sample(start, start.size)
  inquiry.arrange(Timeline.from_events(events) else panic("it has every event"))
  if @accused is some(person) { inquiry.accuse(person) }
  inquiry
}

fn Draft.text(self, number: CaseNumber) -> Text {
  sound = "[N,{json.encode(@inquiry(number))}]"
  written = if @damage is some(damage) {
    sound.replace(damage.piece, damage.replacement)
  } else {
    sound
  }

  written
    .replace("N", if @series == :hard { "-{number}" } else { "{number}" })
    .replace("TWELVE", `{"column":1,"row":1},`.repeat(12))
    .replace("DEEP", "[".repeat(200) + "]".repeat(200))
}

// The cases are numbered from 1.
fn save_of(drafts: [Draft], latest: Str) -> Text {
  entries = List.filled_by(drafts.size, index => drafts[index].text(index + 1))
  "\{\"latest\":{latest},\"inquiries\":[{entries.join(",")}]}"
}

test "each sound case keeps all its work, and each damaged one starts afresh" (
  drafts: List<Draft>,
) {
  (latest, opened) = each(
    ("77", ordinary(77)),
    ("-77", hard(77)),
    ("0", ordinary(1)),
    ("1000000", ordinary(1)),
    ("null", ordinary(1)),
    ("[77]", ordinary(1)),
    ("-1000000", ordinary(1)),
  )
  book = salvage(save_of(drafts, latest))
  expect book.latest == opened
  expect book.inquiries.size == drafts.count(draft => draft.damage is none)
  for index, draft in drafts {
    id = draft.id(index + 1)
    expect book.inquiry_into(id)
      == if draft.damage is none {
        draft.inquiry(index + 1)
      } else {
        Inquiry(timeline: starting_timeline(id))
      }
  }
}

test "a sound save opens just as it was written, and a damaged one is never taken for sound" (
  drafts: List<Draft>,
) {
  text = save_of(drafts, "77")
  expect read_if_sound(text) == json.try_decode<Casebook>(text)
  expect (read_if_sound(text) is none) == drafts.any(draft => draft.damage is not none)
}

const open_case = Draft { seed: 1, accused: none, damage: none }
const closed_case = Draft { seed: 2, accused: :cook, damage: none }

test "an entry that has been given a closed case's number doesn't cost it its stars" {
  other = Draft { ..open_case, damage: each(none, Damage.stranger) }
  (first, second) = each((other, closed_case), (closed_case, other))
  book = salvage(save_of([first, second], "1").replace("[2,", "[1,"))
  expect book.inquiries.values() == [closed_case.inquiry(1)]
  expect book.losses == [:unnumbered_case]
}

test "each damaged case is reported, by its number if that can be read" (drafts: List<Draft>) {
  var lost = List<Loss>()
  for index, draft in drafts {
    match draft.damage else continue {
      :number_too_small | :number_too_large | :number_in_words | :no_number =>
        lost.push(:unnumbered_case)
      else => lost.push(:numbered_case(draft.id(index + 1)))
    }
  }

  expect salvage(save_of(drafts, each("77", "0"))).losses == lost
}

test "a save that's cut off anywhere is reported as all lost" {
  text = save_of([closed_case, open_case], "2")
  for size in 0..text.size {
    expect salvage(text.first_bytes(size)) == Casebook { losses: [:every_case] }
  }
}

test "no one wrong character loses work without a report" {
  text = save_of([closed_case, Draft { ..open_case, series: each(Series.all) }], "2")
  written = salvage(text).inquiries
  replacement = each("", "x", "0", "9", " ", ",", "\"", "]", "}")
  for at in 0..text.size {
    damaged = text[..at] + replacement + text[at + 1..]

    // Nothing could notice damage that makes another sound save, such as a sweep one row along.
    if json.decode_strict<Casebook>(damaged) succeeds { continue }
    book = read_if_sound(damaged) else salvage(damaged)
    expect book.losses.is_empty() == (book.inquiries == written)
  }
}

test "a save that has no list of cases is reported as all lost" {
  text = each("", "null", "[]", `{"inquiries":7}`, `{"inquiries":{}}`, `{"inquiries":null}`)
  expect read_if_sound(text) is none and salvage(text) == Casebook { losses: [:every_case] }
}

test "a save with a field left out, or with one too many, opens as it always has" {
  closed = save_of([closed_case], "77")
  text = each(
    "\{}",
    `{"latest":5.0}`,
    closed.replace(`"latest"`, `"theme":1,"theme":2,"latest"`),
    closed.replace(`"swept"`, `"notes":"","swept"`),
    closed.replace(`"row"`, `"depth":2,"row"`),
    closed.replace(`"accused":"cook"`, `"accused":null,"notes":""`),
  )

  book = json.try_decode<Casebook>(text) else panic("the first version could read it")
  expect read_if_sound(text) == book and salvage(text) == book
}

test "a loss that hasn't been dismissed outlasts more damage" {
  text = json.encode(salvage(save_of([closed_case, Draft { ..open_case, damage: :stranger }], "1")))
  expect salvage(text.replace("groom", "butler")).losses
    == [:numbered_case(ordinary(2)), :numbered_case(ordinary(1))]
  expect salvage(text.replace("numbered_case", "mud")).losses == [:unnumbered_case]
}

test "a hard case is saved under its own name, and apart from the case with its number" {
  entries = [closed_case.text(7), Draft { ..open_case, series: :hard }.text(7)]
  text = "\{\"latest\":-7,\"inquiries\":[{entries.join(",")}],\"losses\":[]}"
  book = read_if_sound(text) else panic("it's sound")
  expect book.latest == hard(7) and book.inquiries.keys() == [ordinary(7), hard(7)]
  expect json.encode(book) == text
}

test "a timeline with some other night's crossings counts as damage" {
  (id, other) = each((hard(7), hard(8)), (hard(7), ordinary(7)), (ordinary(7), hard(7)))
  var book = Casebook {}
  book.inquiries[ordinary(1)] = closed_case.inquiry(1)
  book.inquiries[id] = Inquiry(timeline: starting_timeline(other))
  text = json.encode(book).replace(`"latest"`, each(`"latest"`, `"theme":1,"latest"`))
  expect read_if_sound(text) is none
  expect salvage(text).inquiries.keys() == [ordinary(1)]
  expect salvage(text).losses == [:numbered_case(id)]
}
