// Dotted lines that carry a trail straight on over the leaves. They're only an aid to guessing, and
// know nothing of where the trail really turns.
import browser
import ../rules/cast { Person }
import ../rules/night { Print }
import ../rules/yard { Spot, all_patches }
import ./pen { Pen, fill_circle, ink }
import ./plan { Point, angle_of, area_of, middle_of }
import ./soles { color_of }

const dot_count = 24
const dot_spacing = 14.0

pub data SightLine { person: Person, from: Point, angle: F64 }

// Each print has one line ahead and one behind.
pub fn sight_lines(prints: [Print]) -> List<SightLine> {
  var lines = List<SightLine>()
  for print in prints {
    step = print.step
    for heading in [step.onward(), step.heading.turned(4)] {
      lines.push(SightLine {
        person: print.crossing.person,
        from: middle_of(step.spot),
        angle: angle_of(2 * Int(heading)),
      })
    }
  }

  lines
}

pub fn paint_sight_lines(pen: Pen, lines: [SightLine], swept: [Spot]) {
  // The dots keep to the leaves, so that they never hide a print.
  pen.save()
  pen.begin_path()
  for patch in all_patches().filter(it => not swept.has(it)) {
    area = area_of(patch)
    pen.rect(area.left, area.top, area.width, area.height)
  }

  pen.clip()
  for line in lines {
    for dot in 0..dot_count {
      at = line.from.moved(line.angle, F64(dot) * dot_spacing)
      pen.global_alpha = 1.0 - (F64(dot) / F64(dot_count)).powi(3)
      fill_circle(pen, at, 4.8, ink)
      fill_circle(pen, at, 3.3, color_of(line.person))
    }
  }

  pen.restore()
}
