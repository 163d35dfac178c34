// Where things are in the picture. Its units are the same at any size of canvas.
import math { tau }
import ../rules/yard { Spot, columns, rows }

pub const patch_size = 100.0
pub const walk_width = 78.0
pub const wall_depth = 36.0
pub const greenhouse_depth = 82.0

pub data Point { x: F64, y: F64 }
pub data Area { left: F64, top: F64, width: F64, height: F64 }

// The open ground, where the rain and the leaves fell.
pub const field = Area {
  left: wall_depth + walk_width,
  top: greenhouse_depth + walk_width,
  width: F64(columns) * patch_size,
  height: F64(rows) * patch_size,
}

pub const width = 2.0 * field.left + field.width
pub const height = field.top + field.height + walk_width + wall_depth

// Angles are in radians, clockwise from north.
pub fn Point.moved(self, angle: F64, distance: F64) -> Point {
  Point { x: @x + angle.sin() * distance, y: @y - angle.cos() * distance }
}

pub fn Point.angle_to(self, other: Point) -> F64 { (other.x - @x).atan2(@y - other.y) }

pub fn Point.distance_to(self, other: Point) -> F64 { (other.x - @x).hypot(other.y - @y) }

pub fn Point.toward(self, other: Point, share: F64) -> Point {
  Point { x: @x + (other.x - @x) * share, y: @y + (other.y - @y) * share }
}

pub fn angle_of(bearing: Int) -> F64 { F64(bearing) * tau / 16.0 }

pub fn middle_of(spot: Spot) -> Point {
  Point {
    x: field.left + (F64(spot.column) + 0.5) * patch_size,
    y: field.top + (F64(spot.row) + 0.5) * patch_size,
  }
}

// A point on a building counts as the part of the walk that's in front of it.
pub fn spot_at(point: Point) -> Spot {
  Spot {
    column: ((point.x - field.left) / patch_size).floor().to_int_clamped(-1, columns),
    row: ((point.y - field.top) / patch_size).floor().to_int_clamped(-1, rows),
  }
}
