// Each point on a crease is at just one fraction in lowest terms, so that can be a Map's key.
part of vertices

spec fn is_lowest(along: Along) -> Bool {
  opaque

  along.part.gcd(along.whole) == 1
}

spec fn is_same_fraction(a: Along, b: Along) -> Bool { a.part * b.whole == b.part * a.whole }

proof fn reduced_is_lowest(along: Along) {
  claim is_lowest(along.reduced()) and is_same_fraction(along.reduced(), along)

  divisor = along.part.gcd(along.whole)
  prove along.reduced().part * divisor == along.part
    and along.reduced().whole * divisor == along.whole
  gcd_keeps_ratio(along.part, along.whole, along.reduced().part, along.reduced().whole)
}

proof fn lowest_is_unique(a: Along, b: Along) {
  require is_lowest(a), is_lowest(b), is_same_fraction(a, b)
  claim a == b

  gcd_keeps_ratio(a.part, a.whole, b.part, b.whole)
}

// Euclid's algorithm takes the same steps on a / b as on an equal fraction c / d.
proof fn gcd_keeps_ratio(a: Part, b: Part, c: Part, d: Part) {
  require a * d == b * c, a + b > 0, c + d > 0
  claim a * c.gcd(d) == c * a.gcd(b) and b * c.gcd(d) == d * a.gcd(b)
  decreases a + b

  if a == 0 or b == 0 {
    prove a.gcd(b) == a + b and c.gcd(d) == c + d
  } else if a <= b {
    // Taking the smaller number from the larger keeps each gcd, and keeps the fractions equal.
    gcd_keeps_ratio(a, b - a, c, d - c)
    subtracting_keeps_gcd(a, b)
    subtracting_keeps_gcd(c, d)
  } else {
    // The same, the other way round.
    gcd_keeps_ratio(a - b, b, c - d, d)
    subtracting_keeps_gcd(b, a)
    subtracting_keeps_gcd(d, c)
  }
}

proof fn subtracting_keeps_gcd(a: Part, b: Part) {
  require a <= b, b > 0
  claim a.gcd(b - a) == a.gcd(b) and (b - a).gcd(a) == b.gcd(a)

  same_divisors(a, b, a.gcd(b))
  same_divisors(a, b, a.gcd(b - a))
  same_divisors(a, b, (b - a).gcd(a))
}

proof fn same_divisors(a: Int, b: Int, divisor: Int) {
  require 0 <= a <= b, divisor > 0, a % divisor == 0
  claim (b % divisor == 0) == ((b - a) % divisor == 0)
}

// ## Fractions and places

proof fn same_fraction_same_place(crease: Crease, a: Along, b: Along, place: Place) {
  require crease.from != crease.to, is_at(crease, a, place)
  claim is_at(crease, b, place) == is_same_fraction(a, b)

  same_coordinate(crease.from.x, crease.to.x, a, b, place.x, place.scale)
  same_coordinate(crease.from.y, crease.to.y, a, b, place.y, place.scale)
}

proof fn same_coordinate(from: Int, to: Int, a: Along, b: Along, n: Int, scale: Scale) {
  require between(from, to, a) * scale == n * a.whole
  claim (between(from, to, b) * scale == n * b.whole) == (from == to or is_same_fraction(a, b))
}

proof fn is_at_lies_on(crease: Crease, along: Along, place: Place) {
  require crease.from != crease.to, is_at(crease, along, place)
  claim lies_on(crease, place)
  claim is_end(crease, place) == (along.part == 0 or along.part == along.whole)
  claim rays_of(crease, place) == rays_from(crease, along)

  (Crease { from, to, .. }, Place { x, y, scale }) = (crease, place)
  coordinate_is_between(from.x, to.x, along, x, scale)
  coordinate_is_between(from.y, to.y, along, y, scale)
}

proof fn coordinate_is_between(from: Int, to: Int, along: Along, n: Int, scale: Scale) {
  require between(from, to, along) * scale == n * along.whole
  claim is_between(n, from * scale, to * scale)
  claim (n == from * scale) == (from == to or along.part == 0)
  claim (n == to * scale) == (from == to or along.part == along.whole)
}

// The rays that `add_rays` adds.
spec fn rays_from(crease: Crease, along: Along) -> [Ray] {
  onward = Ray { direction: crease.from.toward(crease.to), fold: crease.fold }
  back = Ray { direction: crease.to.toward(crease.from), fold: crease.fold }
  if along.part == 0 {
    [onward]
  } else if along.part == along.whole {
    [back]
  } else {
    [onward, back]
  }
}

proof fn is_at_is_same_place(crease: Crease, along: Along, place: Place) {
  claim is_at(crease, along, place) == is_same_place(place_on(crease, along), place)
}

// ## One point, at two scales

proof fn scale_is_ignored(crease: Crease, a: Place, b: Place) {
  require is_same_place(a, b)
  claim lies_on(crease, a) == lies_on(crease, b)
  claim is_end(crease, a) == is_end(crease, b)
  claim rays_of(crease, a) == rays_of(crease, b)

  Crease { from, to, .. } = crease
  same_side(a.x, a.scale, b.x, b.scale, from.x)
  same_side(a.x, a.scale, b.x, b.scale, to.x)
  same_side(a.y, a.scale, b.y, b.scale, from.y)
  same_side(a.y, a.scale, b.y, b.scale, to.y)
  same_line(crease, a, b)
}

// How far a place is to one side of a crease's line, times its scale and the crease's length.
spec fn offset(crease: Crease, place: Place) -> Int {
  (Crease { from, to, .. }, Place { x, y, scale }) = (crease, place)
  (x - from.x * scale) * (to.y - from.y) - (y - from.y * scale) * (to.x - from.x)
}

proof fn same_line(crease: Crease, a: Place, b: Place) {
  require a.x * b.scale == b.x * a.scale, a.y * b.scale == b.y * a.scale
  claim (offset(crease, a) == 0) == (offset(crease, b) == 0)

  // The two offsets are one number at two scales.
  same_side(offset(crease, a), a.scale, offset(crease, b), b.scale, 0)
}

pub proof fn same_interior(sheet: Sheet, a: Place, b: Place) {
  require is_same_place(a, b)
  claim is_interior(sheet, a) == is_interior(sheet, b)

  same_side(a.x, a.scale, b.x, b.scale, sheet.width)
  same_side(a.y, a.scale, b.y, b.scale, sheet.height)
}

proof fn same_side(a: Int, a_scale: Scale, b: Int, b_scale: Scale, mark: Int) {
  require a * b_scale == b * a_scale
  claim (a < mark * a_scale) == (b < mark * b_scale)
    and (a > mark * a_scale) == (b > mark * b_scale)
}
