// The fallen leaves.
import browser
import math { tau }
import random
import ../rules/yard { Spot, columns, rows }
import ./pen { Pen, between, chalk, draw_line, enter, fill_area, fill_circle, set_line }
import ./plan { Point, field, middle_of, patch_size }

const spacing = 15.0

// A clearing is a square with its corners cut off, since a slanting stride between two other spots
// lands in them. These are the distances from its middle to a side, and from there to the cut.
const clearing_reach = 53.0
const clearing_shoulder = 13.0

// A sweep takes each leaf whose middle is this near the clearing. The rest overhang it a little.
const broom_margin = 4.0

const shapes: [Str] = [
  "M0-13C8-8 8 5 0 11C-8 5-8-8 0-13Z",
  "M0-13L3-6 9-9 8-2 13 0 6 5 7 9 0 7-7 9-6 5-13 0-8-2-9-9-3-6Z",
  "M0-13Q5-13 3-8Q10-9 5-2Q11 0 4 5Q6 9 0 10Q-6 9-4 5Q-11 0-5-2Q-10-9-3-8Q-5-13 0-13Z",
]

const veins = "M0 14V-9M0 4L4 0M0 4L-4 0M0-2L3-5M0-2L-3-5"

pub data Leaf { at: Point, angle: F64, size: F64, shape: Int, color: Text }

// The lowest leaf comes first, and is the darkest.
pub fn scatter(seed: Int) -> List<Leaf> {
  var rng = random.new(seed), places = loose_grid(edit rng)
  rng.shuffle(edit places)
  var leaves = List<Leaf>()
  for index, at in places {
    height = F64(index) / F64(places.size)

    // The hue drifts across the yard, as if from different trees.
    drift = 7.0 * (at.x / 130.0 + at.y / 210.0 + F64(seed % 100)).sin()
    hue = 24.0 + drift + between(edit rng, -14.0, 14.0)
    lightness = 17.0 + 20.0 * height + between(edit rng, 0.0, 8.0)
    leaves.push(Leaf {
      at,
      angle: rng.float() * tau,
      size: between(edit rng, 0.95, 1.4),
      shape: rng.below(shapes.size),
      color: "hsl({hue.round()} {rng.between(48, 68)}% {lightness.round()}%)",
    })
  }

  leaves
}

fn loose_grid(edit rng: random.Rng) -> List<Point> {
  var places = List<Point>()
  for row in 0..(field.height / spacing).to_int_clamped() {
    for column in 0..(field.width / spacing).to_int_clamped() {
      places.push(Point {
        x: field.left + (F64(column) + rng.float()) * spacing,
        y: field.top + (F64(row) + rng.float()) * spacing,
      })
    }
  }

  places
}

pub fn Leaf.lies_on(self, patch: Spot) -> Bool {
  middle = middle_of(patch)
  (across, down) = ((@at.x - middle.x).abs(), (@at.y - middle.y).abs())
  reach = clearing_reach + broom_margin
  max(across, down) < reach and across + down < reach + clearing_shoulder + broom_margin
}

pub fn paint_leaves(pen: Pen, leaves: [Leaf]) {
  outlines = shapes.map(shape => Path2D(shape))
  ribs = Path2D(veins)
  set_line(pen, "rgb(40 16 4 / 0.4)", 0.7)
  for leaf in leaves {
    enter(pen, leaf.at, leaf.angle)
    pen.scale(leaf.size, leaf.size)
    pen.fill_style = leaf.color
    pen.fill(outlines[leaf.shape])
    pen.stroke(outlines[leaf.shape])
    pen.stroke(ribs)
    pen.restore()
  }
}

// Paints a layer that hides the whole field, apart from the swept patches.
pub fn paint_cover(pen: Pen, leaves: [Leaf], swept: [Spot]) {
  // Without this leaf mold, a print could be glimpsed between two leaves.
  fill_area(pen, field, "#2a170c")
  pen.global_composite_operation = :destination_out
  for patch in swept { fill_clearing(pen, patch) }
  pen.global_composite_operation = :source_over
  paint_leaves(pen, leaves.filter(leaf => not swept.any(patch => leaf.lies_on(patch))))
  paint_twine(pen)
}

fn fill_clearing(pen: Pen, patch: Spot) {
  enter(pen, middle_of(patch), 0.0)
  pen.begin_path()
  for _ in 0..4 {
    pen.line_to(clearing_reach, -clearing_shoulder)
    pen.line_to(clearing_reach, clearing_shoulder)
    pen.rotate(tau / 4.0)
  }

  pen.fill()
  pen.restore()
}

// The detective has pegged out the patches.
fn paint_twine(pen: Pen) {
  set_line(pen, "rgb(255 240 210 / 0.4)", 1.2)
  for column in 0..=columns { paint_string(pen, corner(column, 0), corner(column, rows)) }
  for row in 0..=rows { paint_string(pen, corner(0, row), corner(columns, row)) }
}

fn paint_string(pen: Pen, from: Point, to: Point) {
  draw_line(pen, from, to)
  fill_circle(pen, from, 3.0, chalk)
  fill_circle(pen, to, 3.0, chalk)
}

fn corner(column: Int, row: Int) -> Point {
  Point { x: field.left + F64(column) * patch_size, y: field.top + F64(row) * patch_size }
}
