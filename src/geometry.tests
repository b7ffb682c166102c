import ./drawings { line, square }

const diagonal = line(:valley, 0, 0, 4, 4)

test "a crease has a length, and stays on the sheet" {
  sheet = Sheet { width: 6, height: 4 }
  expect first_flaw(sheet, []) is none
  expect first_flaw(sheet, [diagonal, line(:valley, 6, 0, 6, 4)]) is none
  expect first_flaw(sheet, [diagonal, line(:valley, 0, 0, 7, 1)]) == :off_sheet(1)
  expect first_flaw(sheet, [line(:valley, 1, 5, 0, 0)]) == :off_sheet(0)
  expect first_flaw(sheet, [diagonal, line(:valley, 2, 2, 2, 2)]) == :no_length(1)
}

test "creases may cross or touch, but not overlap" {
  expect first_flaw(square(8), [diagonal, line(:valley, 0, 4, 4, 0)]) is none
  expect first_flaw(square(8), [diagonal, line(:mountain, 4, 4, 8, 8)]) is none
  expect first_flaw(square(8), [diagonal, line(:mountain, 8, 8, 3, 3)]) == :overlap(0, 1)
  expect first_flaw(square(8), [diagonal, diagonal]) == :overlap(0, 1)
}

// Walks from one end to the other, and lists the grid points on the way.
fn grid_points(crease: Crease) -> List<(Int, Int)> {
  (dx, dy) = (crease.to.x - crease.from.x, crease.to.y - crease.from.y)
  steps = dx.gcd(dy)
  List.filled_by(steps + 1, i => (crease.from.x + dx / steps * i, crease.from.y + dy / steps * i))
}

test "on a small grid, two creases overlap exactly when they share two grid points" {
  var creases = List<Crease>()
  for from in 0..16 {
    for to in 0..16 {
      if from != to {
        creases.push(line(:valley, from % 4, from / 4, to % 4, to / 4))
      }
    }
  }

  for a in creases {
    for b in creases {
      shared_points = grid_points(a).count(point => grid_points(b).has(point))
      expect (first_flaw(square(3), [a, b]) is :overlap(0, 1)) == (shared_points >= 2)
    }
  }
}
