// Where things are in the picture. Its units are the same at any size of canvas.
import math { tau }
import ../rules/yard { Building, Spot, columns, rows, walk_along }

pub const patch_size = 100.0
pub const walk_width = 78.0
pub const wall_depth = 36.0
pub const greenhouse_depth = 82.0

pub data Point { x: F64, y: F64 }
pub data Area { left: F64, top: F64, width: F64, height: F64 }

// The open ground, where the rain and the leaves fell.
pub const field = Area {
  left: wall_depth + walk_width,
  top: greenhouse_depth + walk_width,
  width: F64(columns) * patch_size,
  height: F64(rows) * patch_size,
}

pub const width = 2.0 * field.left + field.width
pub const height = field.top + field.height + walk_width + wall_depth

// Angles are in radians, clockwise from north.
pub fn Point.moved(self, angle: F64, distance: F64) -> Point {
  Point { x: @x + angle.sin() * distance, y: @y - angle.cos() * distance }
}

pub fn Point.angle_to(self, other: Point) -> F64 { (other.x - @x).atan2(@y - other.y) }

pub fn Point.distance_to(self, other: Point) -> F64 { (other.x - @x).hypot(other.y - @y) }

pub fn Point.toward(self, other: Point, share: F64) -> Point {
  Point { x: @x + (other.x - @x) * share, y: @y + (other.y - @y) * share }
}

// These are in hundredths of the picture's width and height, for what's laid over the canvas.
pub fn Point.in_percent(self) -> Point { Point { x: 100.0 * @x / width, y: 100.0 * @y / height } }

pub fn Area.in_percent(self) -> Area {
  corner = Point { x: @left, y: @top }.in_percent()
  size = Point { x: @width, y: @height }.in_percent()
  Area { left: corner.x, top: corner.y, width: size.x, height: size.y }
}

pub fn angle_of(bearing: Int) -> F64 { F64(bearing) * tau / 16.0 }

pub fn middle_of(spot: Spot) -> Point {
  Point {
    x: field.left + (F64(spot.column) + 0.5) * patch_size,
    y: field.top + (F64(spot.row) + 0.5) * patch_size,
  }
}

// The middle of the wall behind a spot of the walk.
pub fn door_of(building: Building, spot: Spot) -> Point {
  Point { x, y } = middle_of(spot)
  inset = wall_depth / 2.0
  match building {
    :greenhouse => Point { x, y: greenhouse_depth - inset }
    :stables => Point { x: width - inset, y }
    :house => Point { x, y: height - inset }
    :kitchen => Point { x: inset, y }
  }
}

// Where a building's sign goes. The doors can fill a wall, and then it's in the corner beyond them.
pub fn sign_spot(building: Building, doors: [Spot]) -> Spot {
  walk = walk_along(building)
  doorless = walk.filter(spot => not doors.has(spot))
  doorless.get(doorless.size / 2)
    else walk[walk.size - 1].next(if building == :house { :east } else { :south })
}

// A spot on the walk takes in the wall behind it, where its door is.
pub fn area_of(spot: Spot) -> Area {
  (left, right) = (edge(spot.column, columns), edge(spot.column + 1, columns))
  (top, bottom) = (edge(spot.row, rows), edge(spot.row + 1, rows))
  Area { left: field.left + left, top: field.top + top, width: right - left, height: bottom - top }
}

// Where a column or a row starts, measured from the field's corner.
fn edge(index: Int, count: Int) -> F64 {
  inside = index.clamp(0, count)
  F64(inside) * patch_size + F64(index - inside) * (walk_width + wall_depth)
}
