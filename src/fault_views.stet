// How a fault is written as JSON.
import json { Json }
import ./folding { Fault }
import ./vertices { Place, Scale }

pub type Check = maekawa | kawasaki
pub data Position is Json { x: F64, y: F64 }

pub data FaultView is Json {
  vertex: Position,
  check: Check,
  mountains: Int? = none,
  valleys: Int? = none,
  degrees: F64? = none,
}

pub fn describe(fault: Fault) -> FaultView {
  claim if is_in_range(fault.place.x) and is_in_range(fault.place.y) { describes(result, fault) }

  Place { x, y, scale } = fault.place
  vertex = Position { x: ratio(x, scale), y: ratio(y, scale) }
  match fault.failure {
    :maekawa(mountains, valleys) => FaultView { vertex, check: :maekawa, mountains, valleys }
    :kawasaki(total) => FaultView {
      vertex,
      check: :kawasaki,
      degrees: ratio(total, folding.degree),
    }
  }
}

fn ratio(above: Int, below: Scale) -> F64 {
  claim if is_in_range(above) { is_ratio(result, above, below) }

  F64(above) / F64(below)
}

// ## What the claims mean

pub spec fn describes(view: FaultView, fault: Fault) -> Bool {
  is_ratio(view.vertex.x, fault.place.x, fault.place.scale)
    and is_ratio(view.vertex.y, fault.place.y, fault.place.scale)
    and match fault.failure {
      :maekawa(mountains, valleys) => view.check is :maekawa
        and view.mountains == mountains
        and view.valleys == valleys
        and view.degrees is none
      :kawasaki(total) => view.check is :kawasaki
        and view.mountains is none
        and view.valleys is none
        and view.degrees is some(degrees)
        and is_ratio(degrees, total, 1_000_000)
    }
}

// `value` is `above / below`, to 14 digits.
spec fn is_ratio(value: F64, above: Int, below: Int) -> Bool {
  (value * F64(below) - F64(above)).abs() <= F64(above) * 1e-14 + 1e-14
}

// This covers any point of the largest sheet, at the largest scale.
spec fn is_in_range(n: Int) -> Bool { 0 <= n <= 2_000_000_000_000_000_000 }
