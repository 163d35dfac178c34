// The courtyard's plan. Its middle is a grid of leaf-covered patches. Round that runs a covered
// walk, one spot wide, which neither the leaves nor the rain could reach.
import json { Json }

pub const columns = 8
pub const rows = 6

pub table Building | title: Str   | outward: Heading {
  greenhouse       | "Greenhouse" | :south
  stables          | "Stables"    | :west
  house            | "House"      | :north
  kitchen          | "Kitchen"    | :east
}

// These go clockwise, and rows are counted from the north.
pub table Heading | across: Int | down: Int {
  north           | 0           | -1
  northeast       | 1           | -1
  east            | 1           | 0
  southeast       | 1           | 1
  south           | 0           | 1
  southwest       | -1          | 1
  west            | -1          | 0
  northwest       | -1          | -1
}

pub fn Heading.turned(self, eighths: Int) -> Heading {
  Heading.all[(Int(self) + eighths).floor_mod(8)]
}

// Whether this is that heading, or next to it.
pub fn Heading.is_near(self, other: Heading) -> Bool {
  (Int(self) - Int(other)).floor_mod(8) is 7 | 0 | 1
}

pub data Spot { column: Int, row: Int }
Spot is Json

pub fn Spot.is_patch(self) -> Bool { 0 <= @column < columns and 0 <= @row < rows }

// The building that this part of the walk lies against. It's none for a patch or a corner.
pub fn Spot.building(self) -> Building? {
  if 0 <= @column < columns {
    if @row == -1 { return :greenhouse }
    if @row == rows { return :house }
  }

  if 0 <= @row < rows {
    if @column == -1 { return :kitchen }
    if @column == columns { return :stables }
  }

  none
}

pub fn Spot.next(self, heading: Heading) -> Spot {
  Spot { column: @column + heading.across, row: @row + heading.down }
}

pub fn column_letter(column: Int) -> Str { "ABCDEFGH"[column..column + 1] }

// A patch's name, such as "C4".
pub fn Spot.label(self) -> Text { "{column_letter(@column)}{@row + 1}" }

pub fn all_patches() -> List<Spot> {
  List.filled_by(columns * rows, index => Spot { column: index % columns, row: index / columns })
}

// The patches and the covered walk.
pub fn all_spots() -> List<Spot> {
  claim every spot: Spot {
    result.has(spot) == (-1 <= spot.column <= columns and -1 <= spot.row <= rows)
  }

  var spots = List<Spot>()
  for row in -1..rows + 1 {
    for column in -1..columns + 1 {
      invariant every spot: Spot {
        spots.has(spot)
          == ((-1 <= spot.column <= columns and -1 <= spot.row < row)
            or (spot.row == row and -1 <= spot.column < column))
      }

      spots.push(Spot { column, row })
    }
  }

  spots
}

// The spots of the covered walk that lie against a building.
pub fn walk_along(building: Building) -> List<Spot> {
  match building {
    :greenhouse => List.filled_by(columns, column => Spot { column, row: -1 })
    :stables => List.filled_by(rows, row => Spot { column: columns, row })
    :house => List.filled_by(columns, column => Spot { column, row: rows })
    :kitchen => List.filled_by(rows, row => Spot { column: -1, row })
  }
}
