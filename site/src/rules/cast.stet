// The six people, and their crossings of the courtyard.
import json { Json }

pub table Person | full_name: Str   | surname: Str | shoe: Str {
  cook           | "Mrs. Pott"      | "Pott"       | "floury clog"
  gardener       | "Old Moss"       | "Moss"       | "grassy wellington"
  colonel        | "Colonel Brandt" | "Brandt"     | "chalky brogue"
  heiress        | "Lady Vane"      | "Vane"       | "powdered high heel"
  groom          | "Tom Hay"        | "Hay"        | "strawy riding boot"
  painter        | "Miss Lake"      | "Lake"       | "paint-stained plimsoll"
}

Person is Json

// Someone who crosses only once has just the one leg.
pub type Leg = only | going | returning

// One person's walk from door to door.
pub data Crossing { person: Person, leg: Leg }

pub fn once(person: Person) -> Crossing { Crossing { person, leg: :only } }
pub fn going(person: Person) -> Crossing { Crossing { person, leg: :going } }
pub fn returning(person: Person) -> Crossing { Crossing { person, leg: :returning } }

// Every crossing that a night could have, in the cast's order.
pub fn all_crossings() -> List<Crossing> {
  claim every crossing: Crossing { result.has(crossing) }

  Person.all.flat_map(person => [once(person), going(person), returning(person)])
}
