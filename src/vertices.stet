// Finds the points where creases end, touch or cross, and the creases that leave each of them. A
// crease that passes through a vertex leaves it twice, once in each direction.
part proofs/fractions, proofs/meeting, proofs/gathering

import ./geometry { Crease, Fold, Point, Sheet, Vector, cross, is_drawing, share_a_stretch }

must only panic explicitly

// A crease as it leaves a vertex.
pub data Ray { direction: Vector, fold: Fold }

// The point (x / scale, y / scale), since creases can cross between the grid's points.
pub data Place { x: Int, y: Int, scale: Scale }

// A scale is at most the cross product of two creases.
pub type Scale = Int where 1 <= it <= 2_000_000_000_000

pub data Vertex { place: Place, rays: List<Ray> }

pub fn Place.is_inside(self, sheet: Sheet) -> Bool {
  claim result == is_interior(sheet, self)

  0 < @x < sheet.width * @scale and 0 < @y < sheet.height * @scale
}

// Returns the vertices that lie on `creases[at]` and on no earlier crease, so that going through
// the creases gives each vertex once. There can be millions in all, so they're never held at once.
//
// The creases must have no flaw (see `geometry.first_flaw`).
pub fn first_met_on(creases: [Crease], at: Size) -> List<Vertex> {
  require at < creases.size
  claim if is_drawing(creases) { are_first_met_on(creases, at, result) }

  crease = creases[at]
  var met = stops_on(crease, creases[at + 1..])
  spec all_stops = met
  drop_shared(edit met, crease, creases[..at])
  spec stops = met
  prove every key: Along {
    if is_drawing(creases) { has_own_stop(stops, creases, at, key) }
  } by {
    kept_stop_is_own(all_stops, stops, creases, at, key)
  }

  var vertices = List<Vertex>()
  for along, others in take met {
    var rays = take others
    add_rays(edit rays, crease, along)
    vertices.push(Vertex { place: place_on(crease, along), rays })
  }

  prove if is_drawing(creases) { are_first_met_on(creases, at, vertices) } by {
    stops_are_the_vertices(creases, at, stops, vertices)
  }

  vertices
}

// Points along a crease, each with the rays that other creases have there.
type Stops = Map<Along, List<Ray>>

// The crease's ends, and each point where one of the others meets it.
fn stops_on(crease: Crease, others: [Crease]) -> Stops {
  claim if fits_among(crease, others) {
    every key: Along { has_right_stop(result, crease, others, key) }
  }

  var met = Map.of_pairs([(at_start, List<Ray>()), (at_end, List<Ray>())])
  prove every key: Along {
    if fits_among(crease, others) { has_right_stop(met, crease, others[..0], key) }
  } by {
    ends_are_stops(crease, key)
  }

  for done, other in others {
    invariant if fits_among(crease, others) {
      every key: Along { has_right_stop(met, crease, others[..done], key) }
    }

    if meeting(crease, other) is some((here, there)) {
      add_rays(edit met.get_or_insert(here.reduced(), []), other, there)
    }

    prove every key: Along {
      if fits_among(crease, others) { has_right_stop(met, crease, others[..done + 1], key) }
    } by {
      meeting_finds_key(crease, other, key)
      one_more_crease(others, done, place_on(crease, key))
    }
  }

  met
}

// Removes the stops that lie on any of the others.
fn drop_shared(edit met: Stops, crease: Crease, others: [Crease]) {
  claim every key: Along {
    if fits_among(crease, others) { is_kept_unless_shared(old met, met, crease, others, key) }
  }

  for done, other in others {
    // It has dropped just the stops that lie on the creases that are done.
    invariant every key: Along {
      if fits_among(crease, others) {
        is_kept_unless_shared(old met, met, crease, others[..done], key)
      }
    }

    if meeting(crease, other) is some((here, _)) { _ = met.swap_remove(here.reduced()) }

    prove every key: Along {
      if fits_among(crease, others) {
        is_kept_unless_shared(old met, met, crease, others[..done + 1], key)
      }
    } by {
      meeting_finds_key(crease, other, key)
    }
  }
}

// How far along a crease something is, as a fraction of its length.
data Along { part: Part, whole: Scale } where part <= whole
type Part = Int where 0 <= it <= 2_000_000_000_000

const at_start = Along { part: 0, whole: 1 }
const at_end = Along { part: 1, whole: 1 }

// In lowest terms, two fractions are equal only if their fields are.
fn Along.reduced(self) -> Along {
  divisor = @part.gcd(@whole)
  Along { part: @part / divisor, whole: @whole / divisor }
}

// If two creases share a point, returns how far along each of them it is.
fn meeting(a: Crease, b: Crease) -> (Along, Along)? {
  claim if result is some((on_a, on_b)) { is_same_point(a, on_a, b, on_b) }

  // No crossing is missed, wherever it falls between the grid's points.
  claim every on_a: Along {
    every on_b: Along {
      if not are_parallel(a, b) and is_same_point(a, on_a, b, on_b) { result is not none }
    }
  } by {
    crossing_is_within_both(a, on_a, b, on_b)
  }

  // Any point that they share is the one that's found, even if they're parallel.
  claim every place: Place {
    if can_both_be_drawn(a, b) and lies_on(a, place) and lies_on(b, place) {
      result is some((on_a, _)) and is_at(a, on_a, place)
    }
  } by {
    parallels_share_only_an_end(a, b, place)
    crossing_is_at_fractions(a, b, place)
  }

  turn = cross(a.direction(), b.direction())

  // Parallel creases don't overlap, so they can only meet end to end.
  if turn == 0 {
    if end_at(b, a.from) is some(on_b) { return (at_start, on_b) }
    return (at_end, try end_at(b, a.to))
  }

  gap = a.from.toward(b.from)
  on_a = try fraction(cross(gap, b.direction()), turn)
  on_b = try fraction(cross(gap, a.direction()), turn)
  (on_a, on_b)
}

fn end_at(crease: Crease, point: Point) -> Along? {
  if point == crease.from { at_start } else if point == crease.to { at_end } else { none }
}

type Product = Int where -2_000_000_000_000 <= it <= 2_000_000_000_000

// Returns `above / below`, if that's from 0 to 1.
fn fraction(above: Product, below: Product) -> Along? {
  require below != 0

  (part, whole) = if below > 0 { (above, below) } else { (-above, -below) }
  if 0 <= part <= whole { Along { part, whole } } else { none }
}

fn place_on(crease: Crease, along: Along) -> Place {
  Place {
    x: crease.from.x * along.whole + crease.direction().x * along.part,
    y: crease.from.y * along.whole + crease.direction().y * along.part,
    scale: along.whole,
  }
}

fn add_rays(edit rays: List<Ray>, crease: Crease, along: Along) {
  claim rays == old rays + rays_from(crease, along)

  fold = crease.fold
  if along.part < along.whole {
    rays.push(Ray { direction: crease.from.toward(crease.to), fold })
  }

  if along.part > 0 {
    rays.push(Ray { direction: crease.to.toward(crease.from), fold })
  }
}

// ## What the claims mean

pub spec fn is_interior(sheet: Sheet, place: Place) -> Bool {
  (right, top) = (sheet.width * place.scale, sheet.height * place.scale)
  is_off_sheet = place.x < 0 or place.y < 0 or place.x > right or place.y > top
  is_on_edge = place.x == 0 or place.y == 0 or place.x == right or place.y == top
  not is_off_sheet and not is_on_edge
}

// A crease ends there, or two creases pass through it.
pub spec fn is_vertex(creases: [Crease], place: Place) -> Bool {
  any at in 0..creases.size {
    is_end(creases[at], place)
      or (lies_on(creases[at], place) and lies_on_any(creases[at + 1..], place))
  }
}

pub spec fn rays_at(creases: [Crease], place: Place) -> [Ray] {
  creases.flat_map(crease => rays_of(crease, place))
}

// From a point on a crease, a ray goes toward each end that's somewhere else.
spec fn rays_of(crease: Crease, place: Place) -> [Ray] {
  opaque

  if not lies_on(crease, place) { return [] }
  Crease { from, to, fold } = crease
  onward = Ray { direction: Vector { x: to.x - from.x, y: to.y - from.y }, fold }
  back = Ray { direction: Vector { x: from.x - to.x, y: from.y - to.y }, fold }
  if is_point(place, from) {
    [onward]
  } else if is_point(place, to) {
    [back]
  } else {
    [onward, back]
  }
}

// `found` has each vertex whose first crease is `creases[at]`, once and with all its rays, and
// nothing else.
pub spec fn are_first_met_on(creases: [Crease], at: Int, found: [Vertex]) -> Bool {
  opaque

  is_right = every vertex in found {
    is_vertex(creases, vertex.place)
      and is_first_through(creases, at, vertex.place)
      and is_permutation(vertex.rays, rays_at(creases, vertex.place))
  }

  is_complete = every place: Place {
    if is_vertex(creases, place) and is_first_through(creases, at, place) {
      any vertex in found { is_same_place(vertex.place, place) }
    }
  }

  has_no_repeat = every j in 0..found.size {
    every i in 0..j { not is_same_place(found[i].place, found[j].place) }
  }

  is_right and is_complete and has_no_repeat
}

pub spec fn is_first_through(creases: [Crease], at: Int, place: Place) -> Bool {
  0 <= at < creases.size and lies_on(creases[at], place) and not lies_on_any(creases[..at], place)
}

pub spec fn is_same_place(a: Place, b: Place) -> Bool {
  opaque

  a.x * b.scale == b.x * a.scale and a.y * b.scale == b.y * a.scale
}

pub spec fn lies_on_any(creases: [Crease], place: Place) -> Bool {
  any crease in creases { lies_on(crease, place) }
}

spec fn is_end(crease: Crease, place: Place) -> Bool {
  opaque

  is_point(place, crease.from) or is_point(place, crease.to)
}

// It's on the crease's line, and between its ends.
pub spec fn lies_on(crease: Crease, place: Place) -> Bool {
  opaque

  (Crease { from, to, .. }, Place { x, y, scale }) = (crease, place)
  (x - from.x * scale) * (to.y - from.y) == (y - from.y * scale) * (to.x - from.x)
    and is_between(x, from.x * scale, to.x * scale)
    and is_between(y, from.y * scale, to.y * scale)
}

spec fn is_between(n: Int, a: Int, b: Int) -> Bool { a <= n <= b or b <= n <= a }

spec fn is_point(place: Place, point: Point) -> Bool {
  place.x == point.x * place.scale and place.y == point.y * place.scale
}

spec fn can_both_be_drawn(a: Crease, b: Crease) -> Bool {
  a.from != a.to and b.from != b.to and not (share_a_stretch(a, b) and share_a_stretch(b, a))
}

// The place is so far along the crease.
spec fn is_at(crease: Crease, along: Along, place: Place) -> Bool {
  opaque

  between(crease.from.x, crease.to.x, along) * place.scale == place.x * along.whole
    and between(crease.from.y, crease.to.y, along) * place.scale == place.y * along.whole
}

spec fn are_parallel(a: Crease, b: Crease) -> Bool {
  (a.to.x - a.from.x) * (b.to.y - b.from.y) == (a.to.y - a.from.y) * (b.to.x - b.from.x)
}

spec fn is_same_point(a: Crease, on_a: Along, b: Crease, on_b: Along) -> Bool {
  between(a.from.x, a.to.x, on_a) * on_b.whole == between(b.from.x, b.to.x, on_b) * on_a.whole
    and between(a.from.y, a.to.y, on_a) * on_b.whole == between(b.from.y, b.to.y, on_b) * on_a.whole
}

// The coordinate that's so far from `from` to `to`, times `along.whole`.
spec fn between(from: Int, to: Int, along: Along) -> Int {
  from * (along.whole - along.part) + to * along.part
}
