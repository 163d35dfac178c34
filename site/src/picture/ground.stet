// Paints the mud, and the dry earth of the covered walk.
import browser
import math { tau }
import random
import ../rules/yard { Spot, columns, rows }
import ./pen { Pen, between, fill_area }
import ./plan { Area, field, middle_of, patch_size }

const wet_mud = "#4b3627"
const dry_earth = "#7a6650"

// How many marks of each kind a spot has, with their largest radius and their color.
const marks: [(Int, F64, Str)] = [
  (5, 24.0, "rgb(20 10 4 / 0.07)"),
  (4, 18.0, "rgb(210 170 120 / 0.05)"),
  (26, 1.7, "rgb(20 10 4 / 0.3)"),
  (20, 1.4, "rgb(240 215 180 / 0.2)"),
]

pub fn paint_ground(pen: Pen) {
  paint_earth(pen)
  for row in -1..=rows {
    for column in -1..=columns { paint_grit(pen, Spot { column, row }) }
  }
}

pub fn paint_earth(pen: Pen) {
  fill_area(pen, Area { left: 0.0, top: 0.0, width: plan.width, height: plan.height }, dry_earth)
  fill_area(pen, field, wet_mud)
}

pub fn paint_grit(pen: Pen, spot: Spot) {
  var rng = random.new(spot.row * 100 + spot.column)
  middle = middle_of(spot)
  for (count, largest, color) in marks {
    pen.fill_style = color
    for _ in 0..count {
      x = middle.x + between(edit rng, -0.5, 0.5) * patch_size
      y = middle.y + between(edit rng, -0.5, 0.5) * patch_size
      radius = between(edit rng, 0.4, 1.0) * largest
      pen.begin_path()
      pen.ellipse(x, y, radius, radius * 0.65, rng.float() * tau, 0, tau)
      pen.fill()
    }
  }
}
