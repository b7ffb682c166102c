// Why the faults that are found on each crease in turn add up to a true report.
part of folding

spec fn are_faults_among(sheet: Sheet, candidates: [Vertex], found: [Fault]) -> Bool {
  are_true = every fault in found {
    any vertex in candidates {
      vertex.place == fault.place
        and is_failing(sheet, vertex)
        and is_true_of(vertex.rays, fault.failure)
    }
  }

  are_all = every vertex in candidates {
    if is_failing(sheet, vertex) {
      any fault in found { fault.place == vertex.place }
    }
  }

  are_apart = every j in 0..candidates.size {
    every i in 0..j { not is_same_place(candidates[i].place, candidates[j].place) }
  }

  are_true and are_all and (has_no_repeat(found) or not are_apart)
}

spec fn is_failing(sheet: Sheet, vertex: Vertex) -> Bool {
  is_interior(sheet, vertex.place) and not meets_both(vertex.rays)
}

// It names just the faulty vertices that lie on the first `done` creases.
spec fn reports_up_to(sheet: Sheet, creases: [Crease], done: Size, found: [Fault]) -> Bool {
  opaque

  require done <= creases.size

  are_true = every fault in found {
    is_true_fault(sheet, creases, fault) and vertices.lies_on_any(creases[..done], fault.place)
  }

  are_all = every place: Place {
    if is_faulty(sheet, creases, place) and vertices.lies_on_any(creases[..done], place) {
      names(found, place)
    }
  }

  are_true and are_all and has_no_repeat(found)
}

proof fn report_grows(
  sheet: Sheet,
  creases: [Crease],
  at: Size,
  found: [Fault],
  candidates: [Vertex],
  more: [Fault],
) {
  require at < creases.size, reports_up_to(sheet, creases, at, found)
  require vertices.are_first_met_on(creases, at, candidates),
    are_faults_among(sheet, candidates, more)
  claim reports_up_to(sheet, creases, at + 1, found + more)

  prove every vertex in candidates {
    meets_both(vertex.rays) == meets_both(rays_at(creases, vertex.place))
  } by {
    order_is_ignored(vertex.rays, rays_at(creases, vertex.place), :kawasaki(0))
  }

  prove every fault in more {
    is_true_fault(sheet, creases, fault) and vertices.is_first_through(creases, at, fault.place)
  }

  prove every place: Place {
    if is_faulty(sheet, creases, place) and vertices.is_first_through(creases, at, place) {
      names(more, place)
    }
  } by {
    prove every vertex in candidates {
      if is_same_place(vertex.place, place) { is_faulty(sheet, creases, vertex.place) }
    } by {
      vertices.same_vertex(creases, at, vertex.place, place)
      vertices.same_interior(sheet, vertex.place, place)
    }
  }

  prove every earlier in found {
    every later in more { not is_same_place(earlier.place, later.place) }
  } by {
    if is_same_place(earlier.place, later.place) {
      vertices.same_vertex(creases, at, earlier.place, later.place)
    }
  }
}

proof fn order_is_ignored(a: [Ray], b: [Ray], failure: Failure) {
  require is_permutation(a, b)
  claim meets_both(a) == meets_both(b) and is_true_of(a, failure) == is_true_of(b, failure)

  prove headings_around(a) == headings_around(b)
  prove count_of(:mountain, a) == count_of(:mountain, b)
    and count_of(:valley, a) == count_of(:valley, b)
}

proof fn report_is_true(
  sheet: Sheet,
  creases: [Crease],
  done: Size,
  found: [Fault],
  report: [Fault],
) {
  require done <= creases.size
  require (found.size >= 100 and report == found[..100])
    or (found.size < 100 and done == creases.size and report == found)
  claim if reports_up_to(sheet, creases, done, found) {
    is_true_report(sheet, creases, report) and report.is_empty() == is_sound(sheet, creases)
  }

  prove every place: Place {
    if is_vertex(creases, place) { vertices.lies_on_any(creases, place) }
  }
}
