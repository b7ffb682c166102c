// The algebra behind `meeting`: where two creases share a point.
part of vertices

// If two creases share a point, Cramer's rule finds how far along each of them it is.
proof fn crossing_is_within_both(a: Crease, on_a: Along, b: Crease, on_b: Along) {
  spec turn = cross(a.direction(), b.direction())
  spec above_a = cross(a.from.toward(b.from), b.direction())
  spec above_b = cross(a.from.toward(b.from), a.direction())
  claim if is_same_point(a, on_a, b, on_b) { is_within(above_a, turn) and is_within(above_b, turn) }

  if is_same_point(a, on_a, b, on_b) {
    // Crossing the point's two equations with one direction leaves only the other's fraction.
    prove (above_a * on_a.whole - turn * on_a.part) * on_b.whole == 0
    prove (above_b * on_b.whole - turn * on_b.part) * on_a.whole == 0
    same_ratio_is_within(above_a, turn, on_a, on_b.whole)
    same_ratio_is_within(above_b, turn, on_b, on_a.whole)
  }
}

proof fn same_ratio_is_within(above: Int, below: Int, along: Along, factor: Scale) {
  require (above * along.whole - below * along.part) * factor == 0
  claim is_within(above, below)
}

spec fn is_within(above: Int, below: Int) -> Bool { 0 <= above <= below or below <= above <= 0 }

// ## Creases that cross

proof fn crossing_is_at_fractions(a: Crease, b: Crease, place: Place) {
  spec turn = cross(a.direction(), b.direction())
  spec above_a = cross(a.from.toward(b.from), b.direction())
  spec above_b = cross(a.from.toward(b.from), a.direction())
  claim if turn != 0 and lies_on(a, place) and lies_on(b, place) {
    is_within(above_a, turn)
      and is_within(above_b, turn)
      and fraction(above_a, turn) is some(on_a)
      and is_at(a, on_a, place)
  }

  if turn != 0 and lies_on(a, place) and lies_on(b, place) {
    // Cramer's rule again, this time for the place's own coordinates.
    prove is_at_ratio(a, above_a, turn, place)
    prove is_at_ratio(b, above_b, turn, place)
    ratio_is_within(a, above_a, turn, place)
    ratio_is_within(b, above_b, turn, place)
    if fraction(above_a, turn) is some(on_a) { ratio_is_a_fraction(a, above_a, turn, on_a, place) }
  }
}

// Like `is_at`, for any ratio.
spec fn is_at_ratio(crease: Crease, above: Int, below: Int, place: Place) -> Bool {
  (Crease { from, to, .. }, Place { x, y, scale }) = (crease, place)
  (x - from.x * scale) * below == (to.x * scale - from.x * scale) * above
    and (y - from.y * scale) * below == (to.y * scale - from.y * scale) * above
}

proof fn ratio_is_within(crease: Crease, above: Int, below: Int, place: Place) {
  require crease.from != crease.to, lies_on(crease, place), is_at_ratio(crease, above, below, place)
  claim is_within(above, below)

  (Crease { from, to, .. }, Place { x, y, scale }) = (crease, place)
  if from.x != to.x {
    proportion_is_within(x - from.x * scale, to.x * scale - from.x * scale, above, below)
  } else {
    proportion_is_within(y - from.y * scale, to.y * scale - from.y * scale, above, below)
  }
}

proof fn ratio_is_a_fraction(crease: Crease, above: Int, below: Int, along: Along, place: Place) {
  require is_at_ratio(crease, above, below, place)
  require (along.part == above and along.whole == below)
    or (along.part == -above and along.whole == -below)
  claim is_at(crease, along, place)
}

proof fn proportion_is_within(part: Int, whole: Int, above: Int, below: Int) {
  require whole != 0, part * below == whole * above
  claim if is_within(part, whole) { is_within(above, below) }
}

// ## Parallel creases

proof fn parallels_share_only_an_end(a: Crease, b: Crease, place: Place) {
  spec is_shared = can_both_be_drawn(a, b) and lies_on(a, place) and lies_on(b, place)
  claim if is_shared and are_parallel(a, b) {
    (is_point(place, a.from) and (a.from == b.from or a.from == b.to))
      or (is_point(place, a.to) and (a.to == b.from or a.to == b.to))
  }

  if is_shared and are_parallel(a, b) {
    parallel_is_in_line(a, b, place)
    parallel_is_in_line(b, a, place)
    Place { x, y, scale } = place
    if a.from.x != a.to.x {
      prove b.from.x != b.to.x
      apart_share_only_an_end(a.from.x, a.to.x, b.from.x, b.to.x, x, scale)
    } else {
      prove b.from.y != b.to.y
      apart_share_only_an_end(a.from.y, a.to.y, b.from.y, b.to.y, y, scale)
    }

    one_coordinate_finds_an_end(a, place)
    one_coordinate_finds_an_end(b, place)
    prove is_point(place, a.from) or is_point(place, a.to)
    prove is_point(place, b.from) or is_point(place, b.to)
  }
}

proof fn parallel_is_in_line(a: Crease, b: Crease, place: Place) {
  require are_parallel(a, b), b.from != b.to, lies_on(a, place), lies_on(b, place)
  claim geometry.is_in_line(a, b.from) and geometry.is_in_line(a, b.to)

  Place { x, y, scale } = place
  (along_a, along_b) = (a.direction(), b.direction())
  (across, up) = (x - b.from.x * scale, y - b.from.y * scale)

  // Both lines pass through the place in one direction, so they're the same line.
  prove (across * along_a.y - up * along_a.x) * along_b.x == 0
  prove (across * along_a.y - up * along_a.x) * along_b.y == 0
  prove across * along_a.y == up * along_a.x
  prove (along_a.x * (b.from.y - a.from.y) - along_a.y * (b.from.x - a.from.x)) * scale == 0
}

proof fn apart_share_only_an_end(a: Int, b: Int, c: Int, d: Int, n: Int, scale: Scale) {
  require a != b, c != d, geometry.are_apart(a, b, c, d)
  require is_between(n, a * scale, b * scale), is_between(n, c * scale, d * scale)
  claim (n == a * scale or n == b * scale) and (n == c * scale or n == d * scale)
}

proof fn one_coordinate_finds_an_end(crease: Crease, place: Place) {
  require lies_on(crease, place)

  spec from = crease.from
  spec to = crease.to
  claim if from.x != to.x and place.x == from.x * place.scale { is_point(place, from) }
  claim if from.x != to.x and place.x == to.x * place.scale { is_point(place, to) }
  claim if from.y != to.y and place.y == from.y * place.scale { is_point(place, from) }
  claim if from.y != to.y and place.y == to.y * place.scale { is_point(place, to) }
}
