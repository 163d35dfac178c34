// Paints footprints.
import browser
import random
import ./footfalls { Footfall }
import ./pen { Pen, between, enter, fill_circle, ink, set_line }
import ./plan { Point, field }
import ./soles { color_of, sole_of }

const away_from_sun = 2.4

// These keep clear of the arch, so that they still show when another print lies across it.
const raindrops = [(0.0, -23.0), (-4.5, -16.5), (4.5, -16.0), (-1.0, -9.5), (0.0, 13.0)]

pub fn paint_footfall(pen: Pen, footfall: Footfall) {
  sole = sole_of(footfall.crossing.person)
  outline = Path2D(sole.outline)
  enter(pen, footfall.at, footfall.angle)

  // A shoe pushes up a ridge of mud, which cuts cleanly through any print below.
  set_line(pen, "rgb(128 98 70 / 0.6)", 7.0)
  pen.stroke(outline)
  set_line(pen, ink, 2.5)
  pen.stroke(outline)
  pen.fill_style = color_of(footfall.crossing.person)
  pen.fill(outline)
  pen.fill_style = "rgb(75 54 39 / 0.2)"
  pen.fill(outline)
  set_line(pen, "rgb(60 38 22 / 0.36)", 1.7)
  pen.stroke(Path2D(sole.tread))

  // The hollow's wall casts a shadow, from the same side whichever way the shoe points.
  pen.clip(outline)
  shadow = Point { x: 0.0, y: 0.0 }.moved(away_from_sun - footfall.angle, 1.4)
  pen.translate(shadow.x, shadow.y)
  set_line(pen, "rgb(34 20 10 / 0.45)", 3.0)
  pen.stroke(outline)
  pen.restore()

  if footfall.has_raindrops { paint_raindrops(pen, footfall) }
}

fn paint_raindrops(pen: Pen, footfall: Footfall) {
  // A print at the field's edge is half under the walk's roof.
  pen.save()
  pen.begin_path()
  pen.rect(field.left, field.top, field.width, field.height)
  pen.clip()
  pen.translate(footfall.at.x, footfall.at.y)
  pen.rotate(footfall.angle)

  // The print's place is the seed, so that its drops are the same each time it's painted.
  var rng = random.new((footfall.at.x * 1000.0 + footfall.at.y).to_int_clamped())
  for (x, y) in raindrops {
    at = Point { x: x + between(edit rng, -1.4, 1.4), y: y + between(edit rng, -1.0, 1.0) }
    radius = between(edit rng, 2.0, 2.9)
    fill_circle(pen, Point { x: at.x + 0.6, y: at.y + 0.6 }, radius + 0.3, "rgb(255 255 255 / 0.4)")
    fill_circle(pen, at, radius, "#1e1a1a")
    fill_circle(pen, Point { x: at.x + 0.5, y: at.y + 0.5 }, radius * 0.55, "#3d5468")
  }

  pen.restore()
}
