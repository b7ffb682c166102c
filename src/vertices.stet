// Finds the points where creases end, touch or cross, and the creases that leave each of them. A
// crease that passes through a vertex leaves it twice, once in each direction.
part proofs/meeting

import ./geometry { Crease, Fold, Point, Sheet, Vector, cross, share_a_stretch }

must only panic explicitly

// A crease as it leaves a vertex.
pub data Ray { direction: Vector, fold: Fold }

// The point (x / scale, y / scale), since creases can cross between the grid's points.
pub data Place { x: Int, y: Int, scale: Scale }

// A scale is at most the cross product of two creases.
pub type Scale = Int where 1 <= it <= 2_000_000_000_000

pub data Vertex { place: Place, rays: List<Ray> }

pub fn Place.is_inside(self, sheet: Sheet) -> Bool {
  claim result == is_interior(sheet, self)

  0 < @x < sheet.width * @scale and 0 < @y < sheet.height * @scale
}

// Returns the vertices that lie on `creases[at]` and on no earlier crease, so that going through
// the creases gives each vertex once. There can be millions in all, so they're never held at once.
//
// The creases must have no flaw (see `geometry.first_flaw`).
pub fn first_met_on(creases: [Crease], at: Size) -> List<Vertex> {
  require at < creases.size

  crease = creases[at]
  var met = Map.of_pairs([(at_start, List<Ray>()), (at_end, List<Ray>())])
  for other in creases[at + 1..] {
    if meeting(crease, other) is some((here, there)) {
      add_rays(edit met.get_or_insert(here.reduced(), []), other, there)
    }
  }

  for earlier in creases[..at] {
    if meeting(crease, earlier) is some((here, _)) { _ = met.swap_remove(here.reduced()) }
  }

  var vertices = List<Vertex>()
  for along, others in take met {
    var rays = take others
    add_rays(edit rays, crease, along)
    vertices.push(Vertex { place: place_on(crease, along), rays })
  }

  vertices
}

// How far along a crease something is, as a fraction of its length.
data Along { part: Part, whole: Scale } where part <= whole
type Part = Int where 0 <= it <= 2_000_000_000_000

const at_start = Along { part: 0, whole: 1 }
const at_end = Along { part: 1, whole: 1 }

// In lowest terms, two fractions are equal only if their fields are.
fn Along.reduced(self) -> Along {
  divisor = @part.gcd(@whole)
  Along { part: @part / divisor, whole: @whole / divisor }
}

// If two creases share a point, returns how far along each of them it is.
fn meeting(a: Crease, b: Crease) -> (Along, Along)? {
  claim if result is some((on_a, on_b)) { is_same_point(a, on_a, b, on_b) }

  // No crossing is missed, wherever it falls between the grid's points.
  claim every on_a: Along {
    every on_b: Along {
      if not are_parallel(a, b) and is_same_point(a, on_a, b, on_b) { result is not none }
    }
  } by {
    crossing_is_within_both(a, on_a, b, on_b)
  }

  // Any point that they share is the one that's found, even if they're parallel.
  claim every place: Place {
    if can_both_be_drawn(a, b) and lies_on(a, place) and lies_on(b, place) {
      result is some((on_a, _)) and is_at(a, on_a, place)
    }
  } by {
    parallels_share_only_an_end(a, b, place)
    crossing_is_at_fractions(a, b, place)
  }

  turn = cross(a.direction(), b.direction())

  // Parallel creases don't overlap, so they can only meet end to end.
  if turn == 0 {
    if end_at(b, a.from) is some(on_b) { return (at_start, on_b) }
    return (at_end, try end_at(b, a.to))
  }

  gap = a.from.toward(b.from)
  on_a = try fraction(cross(gap, b.direction()), turn)
  on_b = try fraction(cross(gap, a.direction()), turn)
  (on_a, on_b)
}

fn end_at(crease: Crease, point: Point) -> Along? {
  if point == crease.from { at_start } else if point == crease.to { at_end } else { none }
}

type Product = Int where -2_000_000_000_000 <= it <= 2_000_000_000_000

// Returns `above / below`, if that's from 0 to 1.
fn fraction(above: Product, below: Product) -> Along? {
  require below != 0

  (part, whole) = if below > 0 { (above, below) } else { (-above, -below) }
  if 0 <= part <= whole { Along { part, whole } } else { none }
}

fn place_on(crease: Crease, along: Along) -> Place {
  Place {
    x: crease.from.x * along.whole + crease.direction().x * along.part,
    y: crease.from.y * along.whole + crease.direction().y * along.part,
    scale: along.whole,
  }
}

fn add_rays(edit rays: List<Ray>, crease: Crease, along: Along) {
  fold = crease.fold
  if along.part < along.whole {
    rays.push(Ray { direction: crease.from.toward(crease.to), fold })
  }

  if along.part > 0 {
    rays.push(Ray { direction: crease.to.toward(crease.from), fold })
  }
}

// ## What the claims mean

pub spec fn is_interior(sheet: Sheet, place: Place) -> Bool {
  (right, top) = (sheet.width * place.scale, sheet.height * place.scale)
  is_off_sheet = place.x < 0 or place.y < 0 or place.x > right or place.y > top
  is_on_edge = place.x == 0 or place.y == 0 or place.x == right or place.y == top
  not is_off_sheet and not is_on_edge
}

// It's on the crease's line, and between its ends.
pub spec fn lies_on(crease: Crease, place: Place) -> Bool {
  (Crease { from, to, .. }, Place { x, y, scale }) = (crease, place)
  (x - from.x * scale) * (to.y - from.y) == (y - from.y * scale) * (to.x - from.x)
    and is_between(x, from.x * scale, to.x * scale)
    and is_between(y, from.y * scale, to.y * scale)
}

spec fn is_between(n: Int, a: Int, b: Int) -> Bool { a <= n <= b or b <= n <= a }

spec fn is_point(place: Place, point: Point) -> Bool {
  place.x == point.x * place.scale and place.y == point.y * place.scale
}

spec fn can_both_be_drawn(a: Crease, b: Crease) -> Bool {
  a.from != a.to and b.from != b.to and not (share_a_stretch(a, b) and share_a_stretch(b, a))
}

// The place is so far along the crease.
spec fn is_at(crease: Crease, along: Along, place: Place) -> Bool {
  between(crease.from.x, crease.to.x, along) * place.scale == place.x * along.whole
    and between(crease.from.y, crease.to.y, along) * place.scale == place.y * along.whole
}

spec fn are_parallel(a: Crease, b: Crease) -> Bool {
  (a.to.x - a.from.x) * (b.to.y - b.from.y) == (a.to.y - a.from.y) * (b.to.x - b.from.x)
}

spec fn is_same_point(a: Crease, on_a: Along, b: Crease, on_b: Along) -> Bool {
  between(a.from.x, a.to.x, on_a) * on_b.whole == between(b.from.x, b.to.x, on_b) * on_a.whole
    and between(a.from.y, a.to.y, on_a) * on_b.whole == between(b.from.y, b.to.y, on_b) * on_a.whole
}

// The coordinate that's so far from `from` to `to`, times `along.whole`.
spec fn between(from: Int, to: Int, along: Along) -> Int {
  from * (along.whole - along.part) + to * along.part
}
