// Maekawa's and Kawasaki's conditions, which every vertex inside the sheet's edge has to meet.
part proofs/faults

import math { pi }
import ./geometry { Crease, Fold, Sheet, Vector, is_drawing }
import ./vertices { Place, Ray, Vertex, is_interior, is_same_place, is_vertex, rays_at }

must only panic explicitly

// Angles are whole millionths of a degree, so that adding them up rounds nothing.
pub const degree = 1_000_000
const full_turn = 360 * degree
const tolerance = degree / 10

// How far round from the x axis a direction is.
type Bearing = Int where 0 <= it < full_turn
pub type Angle = Int where 0 <= it <= full_turn

// `total` is the sum of every other angle.
pub type Failure = maekawa(mountains: Size, valleys: Size) | kawasaki(total: Angle)
pub data Fault { place: Place, failure: Failure }

// A refusal names no more vertices than this, since a pattern can have millions.
const max_faults = 100

pub fn faults(sheet: Sheet, creases: [Crease]) -> List<Fault> {
  claim if is_drawing(creases) { result.is_empty() == is_sound(sheet, creases) }
  claim if is_drawing(creases) { is_true_report(sheet, creases, result) }

  var found = List<Fault>()
  for at in 0..creases.size {
    // So far, it names just the faulty vertices on the creases that are done.
    invariant if is_drawing(creases) { reports_up_to(sheet, creases, at, found) }

    candidates = vertices.first_met_on(creases, at)
    more = faults_among(sheet, candidates)
    prove if is_drawing(creases) { reports_up_to(sheet, creases, at + 1, found + more) } by {
      report_grows(sheet, creases, at, found, candidates, more)
    }

    found.append(more)
    if found.size >= max_faults {
      proof report_is_true(sheet, creases, at + 1, found, found[..100])
      return found.first_items(max_faults)
    }
  }

  // Every vertex lies on some crease, so none has been left out.
  proof report_is_true(sheet, creases, creases.size, found, found)
  found
}

fn faults_among(sheet: Sheet, candidates: [Vertex]) -> List<Fault> {
  claim are_faults_among(sheet, candidates, result)

  candidates.filter_map(vertex => {
    if not vertex.place.is_inside(sheet) { return none }
    Fault { place: vertex.place, failure: try failed_check(vertex.rays) }
  })
}

// Maekawa's comes first, since it also shows that there's an even number of angles to alternate.
fn failed_check(rays: [Ray]) -> Failure? {
  claim (result is none) == meets_both(rays)
  claim if result is some(failure) { is_true_of(rays, failure) }

  // Paper can't lie flat around a loose end, or any other odd number of creases.
  claim if rays.size % 2 == 1 { result is not none }

  mountains = rays.count(ray => ray.fold is :mountain)
  valleys = rays.size - mountains
  if (mountains - valleys).abs() != 2 { return :maekawa(mountains, valleys) }

  total = every_other_angle(bearings_in_order(rays))
  if (total - full_turn / 2).abs() > tolerance { return :kawasaki(total) }
  none
}

fn bearings_in_order(rays: [Ray]) -> List<Bearing> {
  claim result == headings_around(rays)
  claim every i in 1..result.size { result[i - 1] <= result[i] }

  var bearings = rays.map(ray => bearing(ray.direction))
  bearings.sort_by_int(each => each)
  bearings
}

fn bearing(direction: Vector) -> Bearing {
  claim result == heading(direction)

  // Turning the x axis by the result points it along `direction`, to half a millionth of a degree.
  // The prover can't follow trigonometry.
  tested claim direction == Vector { x: 0, y: 0 } or points_along(result, direction)

  turns = F64(direction.y).atan2(F64(direction.x)) / (2.0 * pi)
  signed = (turns * F64(full_turn)).round().to_int() else panic("atan2 is from -pi to pi")
  signed.floor_mod(full_turn)
}

// Adds the angle between the first two creases, the angle between the next two, and so on.
fn every_other_angle(bearings: [Bearing]) -> Int {
  proved require every i in 1..bearings.size { bearings[i - 1] <= bearings[i] }
  claim 0 <= result <= full_turn
  claim if bearings.size % 2 == 0 { result == alternate_sum(bearings, 0, bearings.size / 2) }
  claim if bearings.size % 2 == 0 and bearings.size > 0 {
    full_turn - result == alternate_sum(bearings, 1, bearings.size / 2)
  }

  var total = 0
  for pair in 0..bearings.size / 2 {
    invariant if pair > 0 {
      total + alternate_sum(bearings, 1, pair - 1) == bearings[2 * pair - 1] - bearings[0]
    }

    total += bearings[2 * pair + 1] - bearings[2 * pair]
  }

  total
}

// ## The two conditions, in the spec's words

// Every vertex inside the sheet's edge meets both conditions.
pub spec fn is_sound(sheet: Sheet, creases: [Crease]) -> Bool {
  every place: Place { not is_faulty(sheet, creases, place) }
}

spec fn is_faulty(sheet: Sheet, creases: [Crease], place: Place) -> Bool {
  is_vertex(creases, place)
    and is_interior(sheet, place)
    and not meets_both(rays_at(creases, place))
}

// It names only faulty vertices, each once and truly, and leaves one out only if it has 100 others.
pub spec fn is_true_report(sheet: Sheet, creases: [Crease], report: [Fault]) -> Bool {
  is_complete = every place: Place {
    if is_faulty(sheet, creases, place) { names(report, place) }
  }

  report.all(fault => is_true_fault(sheet, creases, fault))
    and has_no_repeat(report)
    and (report.size == 100 or (report.size < 100 and is_complete))
}

spec fn is_true_fault(sheet: Sheet, creases: [Crease], fault: Fault) -> Bool {
  is_faulty(sheet, creases, fault.place)
    and is_true_of(rays_at(creases, fault.place), fault.failure)
}

spec fn names(report: [Fault], place: Place) -> Bool {
  any fault in report { is_same_place(fault.place, place) }
}

spec fn has_no_repeat(report: [Fault]) -> Bool {
  every j in 0..report.size {
    every i in 0..j { not is_same_place(report[i].place, report[j].place) }
  }
}

// A refusal never blames a check that the vertex passes, and its numbers are the vertex's own.
spec fn is_true_of(rays: [Ray], failure: Failure) -> Bool {
  opaque

  match failure {
    :maekawa(mountains, valleys) => not meets_maekawa(rays)
      and mountains == count_of(:mountain, rays)
      and valleys == count_of(:valley, rays)
    :kawasaki(total) => meets_maekawa(rays)
      and not meets_kawasaki(rays)
      and total == alternate_sum(headings_around(rays), 0, rays.size / 2)
  }
}

spec fn meets_both(rays: [Ray]) -> Bool {
  opaque

  meets_maekawa(rays) and meets_kawasaki(rays)
}

spec fn count_of(fold: Fold, rays: [Ray]) -> Int { rays.count(ray => ray.fold == fold) }

spec fn meets_maekawa(rays: [Ray]) -> Bool {
  count_of(:mountain, rays) == count_of(:valley, rays) + 2
    or count_of(:valley, rays) == count_of(:mountain, rays) + 2
}

// It has to hold whichever angle one starts from.
spec fn meets_kawasaki(rays: [Ray]) -> Bool {
  bearings = headings_around(rays)
  179_900_000 <= alternate_sum(bearings, 0, bearings.size / 2) <= 180_100_000
    and 179_900_000 <= alternate_sum(bearings, 1, bearings.size / 2) <= 180_100_000
}

spec fn headings_around(rays: [Ray]) -> [Int] {
  if rays.size > Size.max_items() { return [] }  // No real list is this long.
  rays.map(ray => heading(ray.direction)).sorted()
}

// A direction's angle from the x axis, to the nearest millionth of a degree.
spec fn heading(direction: Vector) -> Int {
  turns = F64(direction.y).atan2(F64(direction.x)) / (2.0 * pi)
  ((turns * 360_000_000.0).round().to_int() else 0).floor_mod(360_000_000)
}

spec fn points_along(millionths: Bearing, direction: Vector) -> Bool {
  (x, y, angle) = (F64(direction.x), F64(direction.y), (F64(millionths) / 1e6).to_radians())
  (ahead, aside) = (x * angle.cos() + y * angle.sin(), y * angle.cos() - x * angle.sin())
  aside.abs() < ahead * (0.501e-6).to_radians()
}

// Adds `count` angles: the one after the crease `first`, and every other one from there.
spec fn alternate_sum(bearings: [Int], first: Int, count: Int) -> Int {
  if count <= 0 { return 0 }
  alternate_sum(bearings, first, count - 1) + angle_after(bearings, first + 2 * (count - 1))
}

// The last crease's neighbor is the first, a full turn later.
spec fn angle_after(bearings: [Int], at: Int) -> Int {
  if not (0 <= at < bearings.size) { return 0 }
  next = if at + 1 < bearings.size { bearings[at + 1] } else { bearings[0] + 360_000_000 }
  next - bearings[at]
}
