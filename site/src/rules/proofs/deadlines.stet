// Why working back from the rivers gives the same outcomes as following each brood.
part of deadlines

import ../fates { is_round_trip, is_way_in }
import ../routes { Arrival, Arrivals, Trip, are_first_arrivals, can_be_made, leads_to }
import ./reach { can_cross, can_reach, can_set_out }

// Any young that can be in this place by this week can get to a river.
spec fn can_get_home_from(plain: Floodplain, fish: Fish, place: Id, week: Int) -> Bool {
  every trip: Trip {
    if is_for_young(trip, fish) and can_reach(plain, trip, place, week) {
      ends_at_home(plain, trip)
    }
  }
}

spec fn is_for_young(trip: Trip, fish: Fish) -> Bool {
  trip.last == fish.last_week() and trip.season == fish.returning
}

spec fn ends_at_home(plain: Floodplain, trip: Trip) -> Bool {
  any river: Id {
    plain.is_river(river) and can_reach(plain, trip, river, trip.last)
  }
}

// Each deadline can be met, and no crossing from week `first` on would allow a later one.
spec fn are_deadlines(plain: Floodplain, fish: Fish, found: Deadlines, first: Int) -> Bool {
  (every place, deadline in found {
    deadline <= fish.last_week() and can_get_home_from(plain, fish, place, deadline)
  })
    and (every river: Id {
      if plain.is_river(river) { is_in_time(found, river, fish.last_week()) }
    })
    and (every crossing: Crossing {
      if first <= crossing.week <= fish.last_week()
          and fish.returning.has(week_of_year(crossing.week))
          and can_be_made(plain, crossing)
          and is_in_time(found, crossing.to, crossing.week) {
        is_in_time(found, crossing.from, crossing.week)
      }
    })
}

proof fn can_get_home_by_crossing(
  plain: Floodplain,
  fish: Fish,
  crossing: Crossing,
  deadline: Int,
) {
  require can_be_made(plain, crossing) and fish.returning.has(week_of_year(crossing.week))
  require crossing.week <= deadline and crossing.week <= fish.last_week()
  require can_get_home_from(plain, fish, crossing.to, deadline)
  claim can_get_home_from(plain, fish, crossing.from, crossing.week)

  prove every trip: Trip {
    if is_for_young(trip, fish) and can_reach(plain, trip, crossing.from, crossing.week) {
      can_reach(plain, trip, crossing.to, deadline)
    }
  } by {
    can_cross(plain, trip, crossing, deadline)
  }
}

// By induction on the route: young that are in time at its end were in time before its last
// crossing.
proof fn set_out_in_time(
  plain: Floodplain,
  fish: Fish,
  found: Deadlines,
  trip: Trip,
  route: [Crossing],
  place: Id,
  week: Int,
) {
  require are_deadlines(plain, fish, found, fish.spawning.first)
  require is_for_young(trip, fish) and fish.spawning.first <= trip.first <= trip.last
  claim if leads_to(plain, trip, route, place, week)
      and is_in_time(found, place, min(week, trip.last)) {
    any start in trip.starts { is_in_time(found, start, trip.first) }
  }

  if route.last() is some(last) {
    set_out_in_time(plain, fish, found, trip, route[..route.size - 1], last.from, last.week)
  }
}

proof fn is_used_if_in_time(
  plain: Floodplain,
  fish: Fish,
  adults: Arrivals,
  found: Deadlines,
  id: Id,
) {
  require are_first_arrivals(plain, fish.trip_in(plain), adults)
  require are_deadlines(plain, fish, found, fish.spawning.first)

  spec is_ready = adults.get(id) is some(first)
    and found.get(id) is some(deadline)
    and first.week + fish.growing_weeks <= deadline
  claim can_be_used(plain, fish, id) == is_ready

  prove every way_in: Arrival, way_home: Arrival {
    if is_round_trip(plain, fish, id, way_in, way_home) { is_ready }
  } by {
    if is_way_in(plain, fish, id, way_in) and fish.trip_home(id, way_in.week) is some(trip) {
      prove every river: Id {
        if plain.is_river(river) and leads_to(plain, trip, way_home.route, river, way_home.week) {
          is_in_time(found, id, trip.first)
        }
      } by {
        set_out_in_time(plain, fish, found, trip, way_home.route, river, way_home.week)
      }
    }
  }

  if is_ready and fish.trip_home(id, adults[id].week) is some(trip) {
    can_set_out(plain, trip, id, found[id])
    prove ends_at_home(plain, trip)
  }
}
