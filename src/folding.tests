import random
import ./drawings { line, square }
import ./geometry { Coordinate, Fold }

const sheet = square(1_000_000)
const middle = 500_000

// Creases from the middle of the sheet to its edge, at these angles in degrees. Their ends are
// rounded to the grid, as a designer's would be. Each letter of `folds` is M or V.
fn star(folds: Str, angles: [F64]) -> List<Crease> {
  List.filled_by(angles.size, i => {
    (dx, dy) = (angles[i].to_radians().cos(), angles[i].to_radians().sin())
    reach = F64(middle) / max(dx.abs(), dy.abs())
    fold: Fold = if folds[i] == 'M' { :mountain } else { :valley }
    line(fold, middle, middle, from_middle(dx * reach), from_middle(dy * reach))
  })
}

fn from_middle(offset: F64) -> Coordinate {
  middle + (offset.round().to_int() else panic("it's on the sheet"))
}

fn failures(creases: [Crease]) -> List<Failure> {
  faults(sheet, creases).map(fault => fault.failure)
}

test "a blank sheet, a single fold and vertices that fold flat all pass" {
  expect failures([]) == []
  expect failures([line(:valley, 0, 3, 1_000_000, 7)]) == []
  expect failures(star("MM", [30.0, 210.0])) == []
  expect failures(star("VVVM", [0.0, 90.0, 180.0, 270.0])) == []
  expect failures(star("MMVM", [0.0, 112.5, 180.0, 247.5])) == []
  expect failures(star("MVMVMM", [10.0, 70.0, 130.0, 190.0, 250.0, 310.0])) == []
}

test "Maekawa's condition needs a difference of exactly two" {
  right_angles = [0.0, 90.0, 180.0, 270.0]
  expect failures(star("MVMV", right_angles)) == [:maekawa(2, 2)]
  expect failures(star("MMMM", right_angles)) == [:maekawa(4, 0)]
  expect failures(star("V", [45.0])) == [:maekawa(0, 1)]
  expect failures(star("MV", [0.0, 180.0])) == [:maekawa(1, 1)]
  expect failures(star("VVV", [0.0, 120.0, 240.0])) == [:maekawa(0, 3)]
}

test "Kawasaki's condition needs every other angle to total 180 degrees" {
  expect failures(star("MM", [0.0, 90.0])) == [:kawasaki(90 * degree)]
  expect failures(star("MMMV", [0.0, 135.0, 180.0, 270.0])) == [:kawasaki(225 * degree)]
}

test "the tolerance is a tenth of a degree, however the vertex is turned and its creases are listed" {
  turn = F64(each(0..24)) * 15.0
  for (error, passes) in [(0.099, true), (-0.099, true), (0.101, false), (-0.101, false)] {
    creases = star("MMVM", [turn + 180.0, turn, turn + 247.5 + error, turn + 112.5])
    expect failures(creases).is_empty() == passes
    expect failures(creases.reversed()).is_empty() == passes
  }
}

test "a crossing is checked, though no crease ends there" {
  creases = [line(:mountain, 0, 0, 3, 3), line(:valley, 0, 3, 3, 0)]
  expect faults(square(3), creases)
    == [Fault { place: Place { x: 3, y: 3, scale: 2 }, failure: :maekawa(2, 2) }]
  expect faults(square(3), creases + [line(:valley, 1, 0, 2, 3)]) == []
}

test "each failing vertex is named once, up to a hundred" {
  dashes = List.filled_by(60, i => line(:valley, 1, i + 1, 2, i + 1))
  expect faults(sheet, dashes[..3]).map(fault => (fault.place.x, fault.place.y))
    == [(1, 1), (2, 1), (1, 2), (2, 2), (1, 3), (2, 3)]
  expect faults(sheet, dashes).size == 100
  expect faults(sheet, dashes[..50]).map(fault => (fault.place.x, fault.place.y))
    == List.filled_by(100, i => (i % 2 + 1, i / 2 + 1))
}

// Multiplying two directions as complex numbers adds their angles, so this needs no trigonometry.
test "bearings add up as angles do, all the way round" {
  for i, (x, y) in [(1, 0), (1, 1), (0, 1), (-1, 1), (-1, 0), (-1, -1), (0, -1), (1, -1)] {
    for length in [1, 1_000_000] {
      expect bearing(Vector { x: x * length, y: y * length }) == i * 45_000_000
    }
  }

  var rng = random.new(1)
  for _ in 0..5_000 {
    [a, b] = List.filled_by(2, _ => (2 * rng.below(700) - 699, rng.below(1_401) - 700)) else never
    [first, second, both] = [a, b, times(a, b)].map(((x, y)) => bearing(Vector { x, y })) else never
    expect (first + second - both).floor_mod(360_000_000) is 359_999_999 | 0 | 1
  }
}

// Reflecting in each crease in turn brings the paper back to where it began only if Kawasaki's
// condition holds. That tests it with no angles: as complex numbers, the product of the first,
// third and fifth directions is opposite to that of the others.
test "on a small grid, agrees with an exact test of every vertex of four creases" {
  // In order around the vertex
  around: List<(Int, Int)> = [
    (2, 0),
    (2, 1),
    (2, 2),
    (1, 2),
    (0, 2),
    (-1, 2),
    (-2, 2),
    (-2, 1),
    (-2, 0),
    (-2, -1),
    (-2, -2),
    (-1, -2),
    (0, -2),
    (1, -2),
    (2, -2),
    (2, -1),
  ]
  for chosen in 0..1 << 16 {
    ends = List.filled_by(16, i => i).filter(i => (chosen >> i) % 2 == 1).map(i => around[i])
    if ends.size != 4 { continue }
    (odd, even) = (times(ends[0], ends[2]), times(ends[1], ends[3]))
    ratio = times(odd, (even.0, -even.1))
    creases = List.filled_by(4, i => {
      line(if i == 0 { :valley } else { :mountain }, 2, 2, 2 + ends[i].0, 2 + ends[i].1)
    })

    expect faults(square(4), creases).is_empty() == (ratio.0 < 0 and ratio.1 == 0)
  }
}

fn times(a: (Int, Int), b: (Int, Int)) -> (Int, Int) {
  (a.0 * b.0 - a.1 * b.1, a.0 * b.1 + a.1 * b.0)
}
