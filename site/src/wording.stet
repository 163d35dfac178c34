// The sentences that the page builds from the rules' values.
import ./rules/casebook { Loss }
import ./rules/cast { Crossing, Leg, Person }
import ./rules/clues { Clue }
import ./rules/dealer { CaseId, Series, hard, ordinary }
import ./rules/night { Print }
import ./rules/timeline { Event }
import ./rules/trail { Route }
import ./rules/yard { Spot, column_letter }

pub fn case_title(id: CaseId) -> Text {
  match id.series {
    :ordinary => "Case no. {id.number}"
    :hard => "Hard case no. {id.number}"
  }
}

pub fn place(spot: Spot) -> Text {
  if spot.is_patch() { return "Patch {spot.label()}" }
  building = spot.building() else return "A corner of the covered walk"
  match building {
    :greenhouse | :house => "{building.title} doorstep {column_letter(spot.column)}"
    :kitchen | :stables => "{building.title} doorstep {spot.row + 1}"
  }
}

// The main thing that a spot shows.
pub fn finding(prints: [Print], spot: Spot) -> Text {
  if spot.building() is some(building) and prints.first() is some(print) {
    verb = if spot.next(print.step.heading).is_patch() { "left" } else { "entered" }
    return "{name_of(print.crossing)} {verb} the {building.name} here."
  }

  match prints {
    [] => "Only mud. Nobody came this way."
    [only] if only.has_raindrops => "{name_of(only.crossing)} passed before the shower."
    [only] => "{name_of(only.crossing)} passed after the shower."
    [lower, upper, ..] => covering(upper.crossing, lower.crossing)
  }
}

fn covering(upper: Crossing, lower: Crossing) -> Text {
  below = possessive(lower) else "that of {name_of(lower)}"
  "{print_of(upper, article: "The")} covers {below}."
}

// The word that tells someone's two crossings apart. Whoever crosses only once needs none.
pub table leg_word(leg: Leg) -> Str? {
  :only      => none
  :going     => "going"
  :returning => "returning"
}

// That word with what goes on either side of it, or else nothing at all.
pub fn leg_phrase(before: Str, crossing: Crossing, after: Str = "") -> Text {
  word = leg_word(crossing.leg) else return ""
  "{before}{word}{after}"
}

// Such as "Pott" or "Hay returning".
pub fn name_of(crossing: Crossing) -> Text {
  "{crossing.person.surname}{leg_phrase(" ", crossing)}"
}

// Such as "Pott’s". A name such as "Hay returning" has none.
fn possessive(crossing: Crossing) -> Text? {
  if leg_word(crossing.leg) is none { "{name_of(crossing)}’s" } else { none }
}

fn print_of(crossing: Crossing, article: Str = "the") -> Text {
  whose = possessive(crossing) else return "{article} print of {name_of(crossing)}"
  "{whose} print"
}

pub fn describe(print: Print) -> Text {
  step = print.step
  surface = if not step.spot.is_patch() {
    "sheltered from the rain"
  } else if print.has_raindrops {
    "rain-pitted"
  } else {
    "smooth"
  }

  way = if step.turn == 0 {
    "heading {step.heading.name}"
  } else {
    "turning from {step.heading.name} to {step.onward().name}"
  }

  person = print.crossing.person
  "{person.surname}’s {person.shoe}{leg_phrase(", ", print.crossing)}, {surface}, {way}."
}

pub fn title(event: Event) -> Text {
  match event {
    :crossing(crossing) => "{crossing.person.full_name}{leg_phrase(", ", crossing)}"
    :shower => "The midnight shower"
  }
}

fn short_name(event: Event) -> Text {
  match event {
    :crossing(crossing) => name_of(crossing)
    :shower => "the shower"
  }
}

pub fn route(doors: Route) -> Text {
  (some(from), some(to)) =
    (doors.start.building(), doors.end.building()) else panic("a trail joins two doors")
  "{from.title} → {to.title}"
}

// A clue in a word or two, for the row of the crossing whose print it's about.
pub fn note(clue: Clue) -> Text {
  if clue.source is :round_trip(_) { return "after going" }
  if clue.later == :shower { return "rain-pitted" }
  if clue.earlier == :shower { return "smooth" }
  "over {short_name(clue.earlier)}"
}

table pronoun(person: Person) -> Str {
  :cook or :heiress or :painter   => "she"
  :gardener or :colonel or :groom => "he"
}

pub fn explain(clue: Clue) -> Text {
  match clue.source {
    :patch(patch) => explain_prints(clue.earlier, clue.later, patch.label())
    :round_trip(person) => "{person.surname} went before {pronoun(person)} returned."
  }
}

fn explain_prints(earlier: Event, later: Event, patch: Str) -> Text {
  match (earlier, later) {
    (:crossing(it), :shower) =>
      "{name_of(it)} came before the shower: {print_of(it)} at {patch} has raindrops in it."
    (:shower, :crossing(it)) =>
      "{name_of(it)} came after the shower: {print_of(it)} at {patch} is smooth."
    (_, :crossing(it)) =>
      "{name_of(it)} came after {short_name(earlier)}: {print_of(it)} is on top at {patch}."
    else => panic("there's only one shower")
  }
}

// The lineup's warning about a timeline that goes against this clue.
pub fn doubt(clue: Clue) -> Str {
  match clue.source {
    :patch(_) => "Your timeline still goes against a clue that you’ve found."
    :round_trip(_) => "Your timeline still has someone returning before going."
  }
}

fn listed(names: [Text], last_joint: Str) -> Text {
  if names.size < 2 { return names.join("") }
  "{names[..names.size - 1].join(", ")} {last_joint} {names[names.size - 1]}"
}

// Such as "Pott, Moss or Hay".
pub fn either(people: [Person]) -> Text { listed(people.map(person => "{person.surname}"), "or") }

expect either([:cook]) == "Pott"
expect either([:cook, :gardener, :groom]) == "Pott, Moss or Hay"

pub fn lost_work(losses: [Loss]) -> Text {
  var ids = Set<CaseId>(), unnumbered = 0, sentences = List<Text>()
  for loss in losses {
    match loss {
      :numbered_case(id) => ids.add(id)
      :unnumbered_case => unnumbered += 1
      :every_case =>
        sentences = ["None of the saved work could be read, so every case starts afresh."]
    }
  }

  count = ids.size + unnumbered
  if count > 0 {
    outcome = if count == 1 { "that case starts" } else { "those cases start" }
    sentences.push(
      "The work on {lost_cases(ids.keys(), unnumbered)} couldn’t be read, so {outcome} afresh."
    )
  }

  "Your saved game was damaged. {sentences.join(" ")}"
}

// Such as "cases 5, 9, hard case 7 and one other".
fn lost_cases(ids: [CaseId], unnumbered: Int) -> Text {
  if ids.is_empty() {
    return if unnumbered == 1 { "one case" } else { "{unnumbered} cases" }
  }

  var names = List<Text>()
  for series in Series.all {
    numbers = ids.filter(id => id.series == series).map(id => id.number).sorted()
    noun = if series == :hard { "hard case" } else { "case" }
    lead = if numbers.size == 1 { "{noun} " } else { "{noun}s " }
    for index, number in numbers {
      names.push(if index == 0 { "{lead}{number}" } else { "{number}" })
    }
  }

  if unnumbered > 0 {
    names.push(if unnumbered == 1 { "one other" } else { "{unnumbered} others" })
  }

  listed(names, "and")
}

test lost_cases {
  [], 3                              => "3 cases"
  [ordinary(5)], 1                   => "case 5 and one other"
  [ordinary(5), ordinary(9)], 0      => "cases 5 and 9"
  [ordinary(5), ordinary(9)], 2      => "cases 5, 9 and 2 others"
  [hard(7)], 0                       => "hard case 7"
  [hard(7), ordinary(7)], 0          => "case 7 and hard case 7"
  [hard(8), ordinary(9), hard(7)], 1 => "case 9, hard cases 7, 8 and one other"
}

expect lost_work([
  :numbered_case(ordinary(9)), :every_case, :numbered_case(ordinary(5)),
  :numbered_case(ordinary(9)),
])
  == "Your saved game was damaged. "
    + "None of the saved work could be read, so every case starts afresh. "
    + "The work on cases 5 and 9 couldn’t be read, so those cases start afresh."
