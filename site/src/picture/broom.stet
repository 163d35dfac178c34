// The stroke of the broom that clears a patch.
import browser
import math { tau }
import ../rules/yard { Spot }
import ./leaves { Leaf, paint_leaves }
import ./pen { Pen, draw_line, enter, set_line }
import ./plan { Point, middle_of }

const stroke_seconds = 0.4
const flight_seconds = 0.6
const stroke_length = 130.0

// The broom crosses the patch from left to right, and each leaf flies off as it's reached.
pub data Stroke { patch: Spot, leaves: List<Leaf>, age: F64 = 0.0 }

pub fn Stroke.is_over(self) -> Bool { @age > stroke_seconds + flight_seconds }

pub fn Stroke.paint(self, pen: Pen) {
  start = middle_of(@patch).moved(-tau / 4.0, stroke_length / 2.0)
  paint_leaves(pen, @leaves.map(leaf => {
    reached = (leaf.at.x - start.x) / stroke_length * stroke_seconds
    flown(leaf, ((@age - reached) / flight_seconds).clamp(0.0, 1.0), 95.0)
  }))

  progress = @age / stroke_seconds
  if progress < 1.5 {
    pen.global_alpha = min(1.0, 3.0 - 2.0 * progress)
    paint_broom(pen, start.moved(tau / 4.0, stroke_length * progress), -0.7 + 0.7 * progress)
    pen.global_alpha = 1
  }
}

// A leaf that's this far through its flight, from 0 to 1. It spins east and dwindles to nothing.
pub fn flown(leaf: Leaf, progress: F64, distance: F64) -> Leaf {
  eased = 1.0 - (1.0 - progress).powi(2)
  Leaf {
    ..leaf,
    at: leaf.at.moved(tau / 4.0 + leaf.angle.sin() * 0.8, eased * distance * leaf.size.powi(2)),
    angle: leaf.angle + eased * 5.0 * leaf.angle.cos(),
    size: leaf.size * (1.0 + progress) * (1.0 - progress.powi(3)),
  }
}

fn paint_broom(pen: Pen, at: Point, angle: F64) {
  neck = Point { x: 0.0, y: 50.0 }
  enter(pen, at, angle)
  set_line(pen, "#d9b98a", 8.0)
  draw_line(pen, neck, Point { x: 0.0, y: 190.0 })
  for twig in -12..=12 {
    set_line(pen, if twig % 2 == 0 { "#ecd08a" } else { "#a98443" }, 3.0)
    draw_line(pen, neck, neck.moved(F64(twig) * 0.03, 90.0 + F64(twig * twig % 7) * 2.0))
  }

  set_line(pen, "#8c2f23", 6.0)
  draw_line(pen, Point { x: -6.0, y: 36.0 }, Point { x: 6.0, y: 36.0 })
  pen.restore()
}
