// What becomes of a fish in each wetland, and how much area that adds up to.
import ./calendar { RunningWeek }
import ./fish { Fish }
import ./floodplain { Floodplain, Hectares, Id, Water }
import ./routes { Arrival, Arrivals, are_first_arrivals, arrivals, leads_to }

part proofs/fates

pub type Fate = unreached | stranded(way_in: Arrival) | useful(way_in: Arrival, way_home: Arrival)

pub fn Fate.way_in(self) -> Arrival? {
  match self {
    :unreached => none
    :stranded(way_in) | :useful(way_in, _) => way_in
  }
}

// Adults that leave a river in their spawning season are in the wetland by `way.week`.
pub spec fn is_way_in(plain: Floodplain, fish: Fish, wetland: Id, way: Arrival) -> Bool {
  leads_to(plain, fish.trip_in(plain), way.route, wetland, way.week)
}

// Young that were spawned in that week are in a river by `way.week`.
pub spec fn is_way_home(
  plain: Floodplain,
  fish: Fish,
  wetland: Id,
  spawned: RunningWeek,
  way: Arrival,
) -> Bool {
  trip = fish.trip_home(wetland, spawned) else return false
  any river: Id {
    plain.is_river(river) and leads_to(plain, trip, way.route, river, way.week)
  }
}

// The second rule: a wetland is useful only if a return route opens after the fish have got there.
pub spec fn is_round_trip(
  plain: Floodplain,
  fish: Fish,
  wetland: Id,
  way_in: Arrival,
  way_home: Arrival,
) -> Bool {
  is_way_in(plain, fish, wetland, way_in)
    and is_way_home(plain, fish, wetland, way_in.week, way_home)
}

pub spec fn can_be_reached(plain: Floodplain, fish: Fish, wetland: Id) -> Bool {
  any way: Arrival { is_way_in(plain, fish, wetland, way) }
}

pub spec fn can_be_used(plain: Floodplain, fish: Fish, wetland: Id) -> Bool {
  any way_in: Arrival, way_home: Arrival { is_round_trip(plain, fish, wetland, way_in, way_home) }
}

// The fate has real routes, and there's no better one by any route.
pub spec fn is_true_fate(plain: Floodplain, fish: Fish, wetland: Id, fate: Fate) -> Bool {
  match fate {
    :unreached => not can_be_reached(plain, fish, wetland)
    :stranded(way_in) =>
      is_way_in(plain, fish, wetland, way_in) and not can_be_used(plain, fish, wetland)
    :useful(way_in, way_home) => is_round_trip(plain, fish, wetland, way_in, way_home)
  }
}

// No route gets the adults in, or their young home, sooner than the fate says.
pub spec fn is_quickest(plain: Floodplain, fish: Fish, wetland: Id, fate: Fate) -> Bool {
  way_in = fate.way_in() else return true
  (every other: Arrival {
    if is_way_in(plain, fish, wetland, other) { way_in.week <= other.week }
  })
    and (every other: Arrival {
      if fate is :useful(_, way_home) and is_way_home(plain, fish, wetland, way_in.week, other) {
        way_home.week <= other.week
      }
    })
}

// The first week in which the young can be back in a river, and their route.
fn find_way_home(plain: Floodplain, fish: Fish, wetland: Id, spawned: RunningWeek) -> Arrival? {
  claim if result is some(way) { is_way_home(plain, fish, wetland, spawned, way) }
  claim every other: Arrival {
    if is_way_home(plain, fish, wetland, spawned, other) {
      result is some(way) and way.week <= other.week
    }
  }

  found = arrivals(plain, try fish.trip_home(wetland, spawned))

  // Of two rivers that are reached in the same week, one may lie on the way to the other.
  plain.rivers().filter_map(river => found.get(river)).min_by(way => (way.week, way.route.size))
}

pub spec fn useful_area(plain: Floodplain, fish: Fish, id: Id, water: Water) -> Hectares {
  if can_be_used(plain, fish, id) { water.area() } else { 0 }
}

pub spec fn total_useful(plain: Floodplain, fish: Fish) -> Hectares {
  plain.waters.entry_list().sum(entry => useful_area(plain, fish, entry.key, entry.value))
}

pub spec fn is_trap(plain: Floodplain, fish: Fish, wetland: Id) -> Bool {
  can_be_reached(plain, fish, wetland) and not can_be_used(plain, fish, wetland)
}

pub spec fn stranded_area(plain: Floodplain, fish: Fish, id: Id, water: Water) -> Hectares {
  if is_trap(plain, fish, id) { water.area() } else { 0 }
}

pub spec fn total_stranded(plain: Floodplain, fish: Fish) -> Hectares {
  plain.waters.entry_list().sum(entry => stranded_area(plain, fish, entry.key, entry.value))
}

spec fn unreached_area(plain: Floodplain, fish: Fish, id: Id, water: Water) -> Hectares {
  if can_be_reached(plain, fish, id) { 0 } else { water.area() }
}

pub data Survey {
  adults: Arrivals,
  fates: Map<Id, Fate>,
  useful: Hectares,
  stranded: Hectares,
  unreached: Hectares,
}

// The routes and the fates are those of this fish in this floodplain.
pub spec fn is_survey_of(plain: Floodplain, fish: Fish, found: Survey) -> Bool {
  are_first_arrivals(plain, fish.trip_in(plain), found.adults)
    and (every id, fate in found.fates { is_true_fate(plain, fish, id, fate) })
}

pub fn survey(plain: Floodplain, fish: Fish) -> Survey {
  claim terminates
  claim never panics
  claim is_survey_of(plain, fish, result)
  claim every id, water in plain.waters { result.fates.has(id) == water.is_wetland() }
  claim every id, _ in result.fates { plain.waters.has(id) }
  claim every id, fate in result.fates { is_quickest(plain, fish, id, fate) }

  // The third rule: a wetland's area is counted once, however many channels reach it.
  claim result.useful
    == plain.waters.entry_list().sum(entry => useful_area(plain, fish, entry.key, entry.value))
  claim result.stranded
    == plain.waters.entry_list().sum(entry => stranded_area(plain, fish, entry.key, entry.value))
  claim result.unreached
    == plain.waters.entry_list().sum(entry => unreached_area(plain, fish, entry.key, entry.value))
  claim result.useful + result.stranded + result.unreached == plain.wetland_area()
  claim result.useful >= 0 and result.stranded >= 0 and result.unreached >= 0

  adults = arrivals(plain, fish.trip_in(plain))
  var fates = Map<Id, Fate>()
  var useful: Hectares = 0, stranded: Hectares = 0, unreached: Hectares = 0
  for id, water in plain.waters {
    invariant useful + stranded + unreached + _rest.entry_list().sum(entry => entry.value.area())
      == plain.wetland_area()

    if not water.is_wetland() { continue }
    fate = fate_of(plain, fish, adults, id)
    match fate {
      :unreached => unreached += water.area()
      :stranded(_) => stranded += water.area()
      :useful(_, _) => useful += water.area()
    }

    fates[id] = fate
  }

  Survey { adults, fates, useful, stranded, unreached }
}

fn fate_of(plain: Floodplain, fish: Fish, adults: Arrivals, wetland: Id) -> Fate {
  proved require are_first_arrivals(plain, fish.trip_in(plain), adults)
  claim is_true_fate(plain, fish, wetland, result)
  claim is_quickest(plain, fish, wetland, result)

  way_in = adults.get(wetland) else return :unreached
  if find_way_home(plain, fish, wetland, way_in.week) is some(way_home) {
    return :useful(way_in, way_home)
  }

  // Adults that came later would do no better, since the first young can wait for theirs.
  prove every other_in: Arrival, way_home: Arrival {
    not is_round_trip(plain, fish, wetland, other_in, way_home)
  } by {
    still_gets_home(plain, plain, fish, wetland, other_in.week, way_in.week, way_home)
  }

  :stranded(way_in)
}
