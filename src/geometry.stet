// A sheet and the creases on it. Coordinates are whole numbers, so that whether two creases meet
// is decided exactly.
import json { Json }
import sql { Row }

must only panic explicitly

// Small enough that a product of three coordinates fits in an Int.
const max_side = 1_000_000

pub type Side = Int where 1 <= it <= max_side
pub type Coordinate = Int where 0 <= it <= max_side
pub type Offset = Int where -max_side <= it <= max_side

// A rectangle with corners at (0, 0) and (width, height).
pub data Sheet is Json, Row { width: Side, height: Side }

pub data Point is Json { x: Coordinate, y: Coordinate }
pub data Vector { x: Offset, y: Offset }

pub type Fold = mountain | valley
pub Fold is Json
pub Fold is Row

pub data Crease is Json { from: Point, to: Point, fold: Fold }

pub fn Point.toward(self, other: Point) -> Vector { Vector { x: other.x - @x, y: other.y - @y } }

pub fn Crease.direction(self) -> Vector { @from.toward(@to) }

// This is zero exactly when the two are parallel.
pub fn cross(a: Vector, b: Vector) -> Int { a.x * b.y - a.y * b.x }

// Why some creases aren't a drawing on their sheet. Each number is a crease's position.
pub type Flaw = off_sheet(Size) | no_length(Size) | overlap(Size, Size)

// Overlaps are refused because a doubled crease would count twice at a vertex, and so could make
// up the numbers for Maekawa's condition without adding an angle.
pub fn first_flaw(sheet: Sheet, creases: [Crease]) -> Flaw? {
  claim (result is none)
    == (is_drawing(creases) and every crease in creases { is_on(sheet, crease) })

  for at, crease in creases {
    if not (sheet.holds(crease.from) and sheet.holds(crease.to)) { return :off_sheet(at) }
    if crease.from == crease.to { return :no_length(at) }
    if creases[..at].find_where(other => overlap(crease, other)) is some(earlier) {
      return :overlap(earlier, at)
    }
  }

  none
}

fn Sheet.holds(self, point: Point) -> Bool { point.x <= @width and point.y <= @height }

// Whether the two share more than a point.
fn overlap(a: Crease, b: Crease) -> Bool {
  claim result == share_a_stretch(a, b)

  is_one_line =
    cross(a.direction(), b.direction()) == 0 and cross(a.direction(), a.from.toward(b.from)) == 0
  is_one_line
    and (ranges_overlap(a.from.x, a.to.x, b.from.x, b.to.x)
      or ranges_overlap(a.from.y, a.to.y, b.from.y, b.to.y))
}

fn ranges_overlap(a_from: Int, a_to: Int, b_from: Int, b_to: Int) -> Bool {
  max(min(a_from, a_to), min(b_from, b_to)) < min(max(a_from, a_to), max(b_from, b_to))
}

// ## What the claims mean

// What finding the vertices relies on.
pub spec fn is_drawing(creases: [Crease]) -> Bool {
  every at in 0..creases.size {
    creases[at].from != creases[at].to
      and every earlier in 0..at { not share_a_stretch(creases[at], creases[earlier]) }
  }
}

// They're on one line, and neither ends before the other begins.
pub spec fn share_a_stretch(a: Crease, b: Crease) -> Bool {
  is_in_line(a, b.from)
    and is_in_line(a, b.to)
    and not (are_apart(a.from.x, a.to.x, b.from.x, b.to.x)
      and are_apart(a.from.y, a.to.y, b.from.y, b.to.y))
}

pub spec fn is_in_line(crease: Crease, point: Point) -> Bool {
  Crease { from, to, .. } = crease
  (to.x - from.x) * (point.y - from.y) == (to.y - from.y) * (point.x - from.x)
}

// Whether the ranges from a to b and from c to d have at most one number in common.
pub spec fn are_apart(a: Int, b: Int, c: Int, d: Int) -> Bool {
  a == b or c == d or max(a, b) <= min(c, d) or max(c, d) <= min(a, b)
}

spec fn is_on(sheet: Sheet, crease: Crease) -> Bool {
  max(crease.from.x, crease.to.x) <= sheet.width and max(crease.from.y, crease.to.y) <= sheet.height
}
