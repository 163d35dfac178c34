// The sentences that the page builds from the rules' values.
import ./rules/clues { Clue }
import ./rules/night { Print }
import ./rules/timeline { Event }
import ./rules/trail { Route }
import ./rules/yard { Spot, column_letter }
import ./rules/cast { Person }

pub fn place(spot: Spot) -> Text {
  if spot.is_patch() { return "Patch {spot.label()}" }
  building = spot.building() else return "A corner of the covered walk"
  match building {
    :greenhouse | :house => "{building.title} doorstep {column_letter(spot.column)}"
    :kitchen | :stables => "{building.title} doorstep {spot.row + 1}"
  }
}

// The main thing that a spot shows.
pub fn finding(prints: [Print], spot: Spot) -> Text {
  if spot.building() is some(building) and prints.first() is some(print) {
    verb = if spot.next(print.step.heading).is_patch() { "left" } else { "entered" }
    return "{print.person.surname} {verb} the {building.name} here."
  }

  match prints {
    [] => "Only mud. Nobody came this way."
    [only] if only.has_raindrops => "{only.person.surname} passed before the shower."
    [only] => "{only.person.surname} passed after the shower."
    [lower, upper, ..] => "{upper.person.surname}’s print covers {lower.person.surname}’s."
  }
}

pub fn describe(print: Print) -> Text {
  step = print.step
  surface = if not step.spot.is_patch() {
    "sheltered from the rain"
  } else if print.has_raindrops {
    "rain-pitted"
  } else {
    "smooth"
  }

  way = if step.turn == 0 {
    "heading {step.heading.name}"
  } else {
    "turning from {step.heading.name} to {step.onward().name}"
  }

  "{print.person.surname}’s {print.person.shoe}, {surface}, {way}."
}

pub fn title(event: Event) -> Text {
  match event {
    :crossing(person) => person.full_name
    :shower => "The midnight shower"
  }
}

fn short_name(event: Event) -> Str {
  match event {
    :crossing(person) => person.surname
    :shower => "the shower"
  }
}

pub fn route(doors: Route) -> Text {
  (some(from), some(to)) =
    (doors.start.building(), doors.end.building()) else panic("a trail joins two doors")
  "{from.title} → {to.title}"
}

// A clue in a word or two, for the row of the person whose print it's about.
pub fn note(clue: Clue) -> Text {
  if clue.later == :shower { return "rain-pitted" }
  if clue.earlier == :shower { return "smooth" }
  "over {short_name(clue.earlier)}"
}

pub fn explain(clue: Clue) -> Text {
  (earlier, later, patch) = (short_name(clue.earlier), short_name(clue.later), clue.patch.label())
  if clue.later == :shower {
    "{earlier} came before the shower: the print at {patch} has raindrops in it."
  } else if clue.earlier == :shower {
    "{later} came after the shower: the print at {patch} is smooth."
  } else {
    "{later} came after {earlier}: {later}’s print is on top at {patch}."
  }
}

// Such as "Pott, Moss or Hay".
pub fn either(people: [Person]) -> Text {
  names = people.map(person => person.surname)
  if names.size < 2 { return names.join("") }
  "{names[..names.size - 1].join(", ")} or {names[names.size - 1]}"
}

expect either([:cook]) == "Pott"
expect either([:cook, :gardener, :groom]) == "Pott, Moss or Hay"
