import random
import ./drawings { Stroke, draw, grid_side, line, square }

fn all_vertices(creases: [Crease]) -> List<Vertex> {
  var found = List<Vertex>()
  for at in 0..creases.size { found.append(first_met_on(creases, at)) }
  found
}

fn Place.coordinates(self) -> (F64, F64) { (F64(@x) / F64(@scale), F64(@y) / F64(@scale)) }

// Where each vertex inside a sheet of 4 by 4 is, and how many creases leave it.
fn inside(creases: [Crease]) -> List<((F64, F64), Int)> {
  all_vertices(creases)
    .filter(vertex => vertex.place.is_inside(square(4)))
    .map(vertex => (vertex.place.coordinates(), Int(vertex.rays.size)))
}

test "a loose end, a joint, a T and a crossing are all vertices" {
  across = line(:valley, 0, 2, 4, 2)
  expect inside([across]) == []
  expect inside([line(:valley, 0, 2, 3, 2)]) == [((3.0, 2.0), 1)]
  expect inside([line(:valley, 0, 2, 3, 2), line(:valley, 4, 2, 3, 2)]) == [((3.0, 2.0), 2)]
  expect inside([across, line(:valley, 1, 0, 1, 2)]) == [((1.0, 2.0), 3)]
  expect inside([across, line(:valley, 1, 0, 2, 4)]) == [((1.5, 2.0), 4)]
}

test "each of a sheet's four edges is outside it" {
  sheet = Sheet { width: 6, height: 4 }
  for (x, y) in [(0, 4), (12, 4), (6, 0), (6, 8)] {
    expect not Place { x, y, scale: 2 }.is_inside(sheet)
  }

  for (x, y) in [(1, 4), (11, 4), (6, 1), (6, 7)] {
    expect Place { x, y, scale: 2 }.is_inside(sheet)
  }
}

// ## A plain version, in floats

type Spot = (F64, F64)

fn spot(point: Point) -> Spot { (F64(point.x), F64(point.y)) }
fn distance(a: Spot, b: Spot) -> F64 { ((a.0 - b.0).powi(2) + (a.1 - b.1).powi(2)).sqrt() }

// Going by way of a point on a crease is no longer than going straight.
fn is_on(crease: Crease, at: Spot, slack: F64) -> Bool {
  (from, to) = (spot(crease.from), spot(crease.to))
  distance(from, at) + distance(at, to) - distance(from, to) < slack
}

// Returns p, q and r such that px + qy = r along the crease.
fn equation(crease: Crease) -> (F64, F64, F64) {
  ((x1, y1), (x2, y2)) = (spot(crease.from), spot(crease.to))
  (y2 - y1, x1 - x2, x1 * y2 - x2 * y1)
}

fn plain_vertices(creases: [Crease], slack: F64) -> List<Spot> {
  var spots = List<Spot>()
  for a in creases {
    spots.extend([spot(a.from), spot(a.to)])
    for b in creases {
      ((p1, q1, r1), (p2, q2, r2)) = (equation(a), equation(b))
      determinant = p1 * q2 - p2 * q1
      if determinant == 0.0 { continue }
      at = ((r1 * q2 - r2 * q1) / determinant, (p1 * r2 - p2 * r1) / determinant)
      if is_on(a, at, slack) and is_on(b, at, slack) { spots.push(at) }
    }
  }

  var unique_spots = List<Spot>()
  for at in spots {
    if unique_spots.all(other => distance(at, other) > slack) { unique_spots.push(at) }
  }

  unique_spots
}

fn plain_rays(creases: [Crease], at: Spot, slack: F64) -> List<Ray> {
  var rays = List<Ray>()
  for crease in creases.filter(crease => is_on(crease, at, slack)) {
    for (start, end) in [(crease.from, crease.to), (crease.to, crease.from)] {
      direction = Vector { x: end.x - start.x, y: end.y - start.y }
      if distance(at, spot(end)) > slack { rays.push(Ray { direction, fold: crease.fold }) }
    }
  }

  rays
}

fn expect_agreement(strokes: [Stroke], zoom: Int) {
  (creases, slack) = (draw(strokes, zoom), 1e-9 * F64(zoom))
  (found, expected) = (all_vertices(creases), plain_vertices(creases, slack))
  expect found.size == expected.size
  for at in expected {
    matches = found.filter(vertex => distance(vertex.place.coordinates(), at) < slack)
    rays = plain_rays(creases, at, slack)
    expect matches.size == 1
    expect matches[0].rays.size == rays.size and rays.all(ray => matches[0].rays.has(ray))
  }
}

test "agrees with a plain version, on the smallest and largest sheets" (strokes: List<Stroke>) {
  for zoom in [1, 250_000] { expect_agreement(strokes, zoom) }
}

test "agrees with a plain version on crowded sheets" {
  var rng = random.new(each(0..40))
  strokes = List.filled_by(30, _ => Stroke {
    fold: Fold.all[rng.below(2)],
    x1: rng.below(grid_side + 1),
    y1: rng.below(grid_side + 1),
    x2: rng.below(grid_side + 1),
    y2: rng.below(grid_side + 1),
  })

  for zoom in [1, 249_999] { expect_agreement(strokes, zoom) }
}
