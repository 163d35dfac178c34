// The six people who crossed the courtyard.
import json { Json }

pub table Person | full_name: Str   | surname: Str | shoe: Str {
  cook           | "Mrs. Pott"      | "Pott"       | "floury clog"
  gardener       | "Old Moss"       | "Moss"       | "grassy wellington"
  colonel        | "Colonel Brandt" | "Brandt"     | "chalky brogue"
  heiress        | "Lady Vane"      | "Vane"       | "powdered high heel"
  groom          | "Tom Hay"        | "Hay"        | "strawy riding boot"
  painter        | "Miss Lake"      | "Lake"       | "paint-stained plimsoll"
}

Person is Json
