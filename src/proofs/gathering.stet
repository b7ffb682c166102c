// Why the stops along a crease are its vertices.
part of vertices

spec fn fits_among(crease: Crease, others: [Crease]) -> Bool {
  crease.from != crease.to and every other in others { can_both_be_drawn(crease, other) }
}

spec fn has_right_stop(met: Stops, crease: Crease, others: [Crease], key: Along) -> Bool {
  place = place_on(crease, key)
  is_stop = is_lowest(key) and (is_end(crease, place) or lies_on_any(others, place))
  if met.get(key) is some(rays) { is_stop and rays == rays_at(others, place) } else { not is_stop }
}

spec fn is_kept_unless_shared(
  was: Stops,
  now: Stops,
  crease: Crease,
  others: [Crease],
  key: Along,
) -> Bool {
  if is_lowest(key) and lies_on_any(others, place_on(crease, key)) {
    not now.has(key)
  } else {
    now.get(key) == was.get(key)
  }
}

spec fn is_made_from(vertex: Vertex, crease: Crease, key: Along, others: [Ray]) -> Bool {
  vertex.place == place_on(crease, key) and vertex.rays == others + rays_from(crease, key)
}

proof fn ends_are_stops(crease: Crease, key: Along) {
  claim if crease.from != crease.to {
    (is_lowest(key) and is_end(crease, place_on(crease, key))) == (key == at_start or key == at_end)
  }

  if crease.from != crease.to {
    if is_lowest(key) and key.part == 0 { lowest_is_unique(key, at_start) }
    if is_lowest(key) and key.part == key.whole { lowest_is_unique(key, at_end) }
  }
}

// Another crease passes through a key's place exactly when `meeting` gives that key.
proof fn meeting_finds_key(crease: Crease, other: Crease, key: Along) {
  spec place = place_on(crease, key)
  claim if can_both_be_drawn(crease, other) {
    if meeting(crease, other) is some((here, there)) and here.reduced() == key {
      is_lowest(key) and lies_on(other, place) and rays_of(other, place) == rays_from(other, there)
    } else {
      not (is_lowest(key) and lies_on(other, place))
    }
  }

  if can_both_be_drawn(crease, other) {
    is_at_lies_on(crease, key, place)
    if meeting(crease, other) is some((here, there)) {
      reduced_is_lowest(here)
      same_fraction_same_place(crease, key, here, place)
      if here.reduced() == key {
        is_at_lies_on(other, there, place)
      } else if is_lowest(key) and lies_on(other, place) {
        lowest_is_unique(key, here.reduced())
      }
    }
  }
}

proof fn one_more_crease(others: [Crease], done: Int, place: Place) {
  require 0 <= done < others.size
  claim lies_on_any(others[..done + 1], place)
    == (lies_on_any(others[..done], place) or lies_on(others[done], place))
  claim rays_at(others[..done + 1], place)
    == rays_at(others[..done], place) + rays_of(others[done], place)
  claim if not lies_on(others[done], place) { rays_of(others[done], place) == [] }
  claim if not lies_on_any(others[..done], place) { rays_at(others[..done], place) == [] }
}

// ## From stops to vertices

// It has a stop for each vertex whose first crease is `creases[at]`, with the later creases' rays.
spec fn has_own_stop(met: Stops, creases: [Crease], at: Size, key: Along) -> Bool {
  require at < creases.size

  place = place_on(creases[at], key)
  is_stop = is_lowest(key) and is_vertex(creases, place) and is_first_through(creases, at, place)
  if met.get(key) is some(rays) {
    is_stop and rays == rays_at(creases[at + 1..], place)
  } else {
    not is_stop
  }
}

proof fn kept_stop_is_own(was: Stops, now: Stops, creases: [Crease], at: Size, key: Along) {
  require at < creases.size, creases[at].from != creases[at].to
  require has_right_stop(was, creases[at], creases[at + 1..], key)
  require is_kept_unless_shared(was, now, creases[at], creases[..at], key)
  claim has_own_stop(now, creases, at, key)

  place = place_on(creases[at], key)
  vertex_by_first_crease(creases, at, place)
}

proof fn vertex_by_first_crease(creases: [Crease], at: Size, place: Place) {
  claim if is_first_through(creases, at, place) {
    is_vertex(creases, place)
      == (is_end(creases[at], place) or lies_on_any(creases[at + 1..], place))
  }
}

proof fn stops_are_the_vertices(creases: [Crease], at: Size, stops: Stops, found: [Vertex]) {
  require at < creases.size, is_drawing(creases), found.size == stops.size
  require every key: Along { has_own_stop(stops, creases, at, key) }

  spec entries = stops.entry_list()

  require every i in 0..found.size {
    is_made_from(found[i], creases[at], entries[i].key, entries[i].value)
  }

  claim are_first_met_on(creases, at, found)

  crease = creases[at]
  prove every i in 0..found.size {
    is_lowest(entries[i].key)
      and is_vertex(creases, found[i].place)
      and is_first_through(creases, at, found[i].place)
      and is_permutation(found[i].rays, rays_at(creases, found[i].place))
  } by {
    prove has_own_stop(stops, creases, at, entries[i].key)
    own_rays_complete(creases, at, entries[i].key)
  }

  prove every place: Place {
    if is_vertex(creases, place) and is_first_through(creases, at, place) {
      any vertex in found { is_same_place(vertex.place, place) }
    }
  } by {
    key = key_of(creases, at, place)
    vertex_has_a_key(creases, at, place)
    same_vertex(creases, at, place_on(crease, key), place)
  }

  prove every j in 0..found.size {
    every i in 0..j { not is_same_place(found[i].place, found[j].place) }
  } by {
    keys_have_own_places(crease, entries[i].key, entries[j].key)
  }
}

proof fn own_rays_complete(creases: [Crease], at: Size, key: Along) {
  require at < creases.size, creases[at].from != creases[at].to

  spec place = place_on(creases[at], key)

  require is_first_through(creases, at, place)

  claim is_permutation(
    rays_at(creases[at + 1..], place) + rays_from(creases[at], key),
    rays_at(creases, place),
  )

  is_at_lies_on(creases[at], key, place)
  one_more_crease(creases, at, place)
}

// How far along its first crease a vertex is.
spec fn key_of(creases: [Crease], at: Size, place: Place) -> Along {
  opaque

  require at < creases.size

  crease = creases[at]
  if creases[at + 1..].first_where(other => lies_on(other, place)) is some(other)
      and meeting(crease, other) is some((here, _)) {
    return here.reduced()
  }

  if is_point(place, crease.from) { at_start } else { at_end }
}

proof fn vertex_has_a_key(creases: [Crease], at: Size, place: Place) {
  require is_drawing(creases), is_vertex(creases, place), is_first_through(creases, at, place)

  spec key = key_of(creases, at, place)
  claim is_lowest(key) and is_same_place(place_on(creases[at], key), place)

  crease = creases[at]
  vertex_by_first_crease(creases, at, place)
  is_at_is_same_place(crease, key, place)
  if creases[at + 1..].first_where(other => lies_on(other, place)) is some(other) {
    if meeting(crease, other) is some((here, _)) {
      reduced_is_lowest(here)
      same_fraction_same_place(crease, here, here.reduced(), place)
    }
  }
}

proof fn keys_have_own_places(crease: Crease, a: Along, b: Along) {
  require crease.from != crease.to, is_lowest(a), is_lowest(b), a != b
  claim not is_same_place(place_on(crease, a), place_on(crease, b))

  if is_same_fraction(a, b) { lowest_is_unique(a, b) }
}

pub proof fn same_vertex(creases: [Crease], at: Int, a: Place, b: Place) {
  require is_same_place(a, b)
  claim is_vertex(creases, a) == is_vertex(creases, b)
  claim is_first_through(creases, at, a) == is_first_through(creases, at, b)
  claim rays_at(creases, a) == rays_at(creases, b)

  prove every crease in creases {
    lies_on(crease, a) == lies_on(crease, b)
      and is_end(crease, a) == is_end(crease, b)
      and rays_of(crease, a) == rays_of(crease, b)
  } by {
    scale_is_ignored(crease, a, b)
  }
}

pub proof fn vertex_lies_on_a_crease(creases: [Crease], place: Place) {
  claim if is_vertex(creases, place) { lies_on_any(creases, place) }
}
