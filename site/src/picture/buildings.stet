// Paints the four buildings, with a door at each end of each trail. doors.stet labels both.
import browser
import math { tau }
import random
import ../rules/trail { Route }
import ../rules/yard { Building, Spot }
import ./pen { Pen, between, draw_line, enter, fill_area, fill_circle, ink, set_line }
import ./plan { Area, Point, door_of, greenhouse_depth, wall_depth }

const blooms: [Str] = ["#f4a6c0", "#f6d365", "#f08a5d", "#fff4e0"]
const white_paint = "#e3ebdd"

pub fn paint_buildings(pen: Pen, routes: [Route]) {
  paint_roof(pen, Point { x: 0.0, y: plan.height }, -tau / 4.0, "14 36%")
  paint_roof(pen, Point { x: plan.width, y: 0.0 }, tau / 4.0, "36 26%")
  paint_roof(pen, Point { x: plan.width, y: plan.height }, tau / 2.0, "215 13%")
  paint_greenhouse(pen)
  for spot in routes.flat_map(route => [route.start, route.end]) { paint_door(pen, spot) }
}

// The tiles run from a corner, along the side of the picture that `angle` turns to the top.
fn paint_roof(pen: Pen, corner: Point, angle: F64, hue_and_saturation: Str) {
  var rng = random.new(1)
  enter(pen, corner, angle)
  paint_shade(pen, wall_depth)
  set_line(pen, "rgb(0 0 0 / 0.4)", 1.0)
  for course in reverse 0..3 {
    for tile in 0..60 {
      pen.fill_style = "hsl({hue_and_saturation} {rng.between(25, 34)}%)"
      pen.begin_path()
      pen.round_rect(tile * 18 - course * 9, course * 12 - 4, 18, 16, 4)
      pen.fill()
      pen.stroke()
    }
  }

  pen.restore()
}

fn paint_shade(pen: Pen, top: F64) {
  shade = pen.create_linear_gradient(0, top, 0, top + 34.0)
  shade.add_color_stop(0, "rgb(16 10 6 / 0.55)")
  shade.add_color_stop(1, "rgb(16 10 6 / 0)")
  pen.fill_style = shade
  pen.fill_rect(0, 0, plan.width, top + 34.0)
}

fn paint_greenhouse(pen: Pen) {
  glass = Area { left: 0.0, top: 0.0, width: plan.width, height: greenhouse_depth }
  paint_shade(pen, greenhouse_depth)
  fill_area(pen, glass, "#16302a")
  var rng = random.new(2)
  for _ in 0..130 { paint_plant(pen, edit rng) }

  set_line(pen, white_paint, 2.0)
  for left in 0..plan.width.to_int_clamped() by 34 {
    for top in [0, 40] {
      pen.fill_style = "rgb(200 240 235 / {between(edit rng, 0.06, 0.28)})"
      pen.fill_rect(left, top, 34, 40)
      pen.stroke_rect(left, top, 34, 40)
    }
  }

  set_line(pen, white_paint, 6.0)
  sill = greenhouse_depth - 2.0
  draw_line(pen, Point { x: 0.0, y: sill }, Point { x: plan.width, y: sill })
}

fn paint_plant(pen: Pen, edit rng: random.Rng) {
  at = Point { x: rng.float() * plan.width, y: between(edit rng, 4.0, 60.0) }
  reach = between(edit rng, 5.0, 10.0)
  pen.fill_style = "hsl({rng.between(90, 150)} 42% {rng.between(24, 42)}%)"
  enter(pen, at, rng.float() * tau)
  for _ in 0..7 {
    pen.rotate(tau / 7.0)
    pen.begin_path()
    pen.ellipse(reach, 0, reach, reach / 3.0, 0, 0, tau)
    pen.fill()
  }

  pen.restore()
  if rng.chance(0.4) { fill_circle(pen, at, 3.5, blooms[rng.below(blooms.size)]) }
}

// Moves the pen onto the wall behind a spot of the walk, and turns it to lie along that wall.
fn enter_wall(pen: Pen, building: Building, spot: Spot) {
  angle = match building {
    :greenhouse | :house => 0.0
    :stables => tau / 4.0
    :kitchen => -tau / 4.0
  }

  enter(pen, door_of(building, spot), angle)
}

fn paint_door(pen: Pen, spot: Spot) {
  enter_wall(pen, spot.building() else panic("a door is on a wall"), spot)
  fill_area(pen, Area { left: -32.0, top: -20.0, width: 64.0, height: 40.0 }, "#b9ad98")
  fill_area(pen, Area { left: -27.0, top: -20.0, width: 54.0, height: 40.0 }, ink)
  pen.restore()
}
