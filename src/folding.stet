// Maekawa's and Kawasaki's conditions, which every vertex inside the sheet's edge has to meet.
import math { pi }
import ./geometry { Crease, Sheet, Vector }
import ./vertices { Place, Ray, Vertex }

must only panic explicitly

// Angles are whole millionths of a degree, so that adding them up rounds nothing.
pub const degree = 1_000_000
const full_turn = 360 * degree
const tolerance = degree / 10

// How far round from the x axis a direction is.
type Bearing = Int where 0 <= it < full_turn

// `total` is the sum of every other angle.
pub type Failure = maekawa(mountains: Size, valleys: Size) | kawasaki(total: Int)
pub data Fault { place: Place, failure: Failure }

// A refusal names no more vertices than this, since a pattern can have millions.
const max_faults = 100

pub fn faults(sheet: Sheet, creases: [Crease]) -> List<Fault> {
  var found = List<Fault>()
  for at in 0..creases.size {
    for vertex in vertices.first_met_on(creases, at) {
      if not vertex.place.is_inside(sheet) { continue }
      failure = failed_check(vertex.rays) else continue
      found.push(Fault { place: vertex.place, failure })
      if found.size == max_faults { return found }
    }
  }

  found
}

// Maekawa's comes first, since it also shows that there's an even number of angles to alternate.
fn failed_check(rays: [Ray]) -> Failure? {
  mountains = rays.count(ray => ray.fold is :mountain)
  valleys = rays.size - mountains
  if (mountains - valleys).abs() != 2 { return :maekawa(mountains, valleys) }

  total = every_other_angle(bearings_in_order(rays))
  if (total - full_turn / 2).abs() > tolerance { return :kawasaki(total) }
  none
}

fn bearings_in_order(rays: [Ray]) -> List<Bearing> {
  var bearings = rays.map(ray => bearing(ray.direction))
  bearings.sort_by_int(each => each)
  bearings
}

fn bearing(direction: Vector) -> Bearing {
  turns = F64(direction.y).atan2(F64(direction.x)) / (2.0 * pi)
  signed = (turns * F64(full_turn)).round().to_int() else panic("atan2 is from -pi to pi")
  signed.floor_mod(full_turn)
}

// Adds the angle between the first two creases, the angle between the next two, and so on.
fn every_other_angle(bearings: [Bearing]) -> Int {
  var total = 0
  for pair in 0..bearings.size / 2 { total += bearings[2 * pair + 1] - bearings[2 * pair] }
  total
}
