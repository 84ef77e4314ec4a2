// What a round trip means for the fish that make it, crossing by crossing. This is stated without
// the trips that the search uses, so that a slip in those would show here.
import ./calendar { RunningWeek, week_of_year }
import ./fates { is_round_trip, is_way_home }
import ./fish { Fish }
import ./floodplain { Floodplain, Id }
import ./routes { Arrival, Crossing, Trip, can_be_made, is_allowed, leads_to }

pub proof fn round_trips_can_be_swum(
  plain: Floodplain,
  fish: Fish,
  wetland: Id,
  way_in: Arrival,
  way_home: Arrival,
) {
  require is_round_trip(plain, fish, wetland, way_in, way_home) and not plain.is_river(wetland)

  // The adults go from a river to the wetland, through open channels, in their spawning season.
  claim way_in.route.first() is some(first) and plain.is_river(first.from)
  claim way_in.route.last()?.to == wetland
  claim every crossing in way_in.route {
    can_be_made(plain, crossing)
      and fish.spawning.has(week_of_year(crossing.week))
      and crossing.week <= way_in.week
  }

  // The young go from the wetland to a river, and none leaves before it has been spawned and grown.
  claim way_home.route.first()?.from == wetland
  claim way_home.route.last() is some(last) and plain.is_river(last.to)
  claim every crossing in way_home.route {
    can_be_made(plain, crossing)
      and fish.returning.has(week_of_year(crossing.week))
      and way_in.week < way_in.week + fish.growing_weeks <= crossing.week < fish.spawning.first + 52
  }

  // The same induction over a route serves for the way in and for the way home.
  each_crossing_is_allowed(plain, fish.trip_in(plain), way_in.route, wetland, way_in.week)
  ways_home_can_be_swum(plain, fish, wetland, way_in.week, way_home)
}

pub proof fn ways_home_can_be_swum(
  plain: Floodplain,
  fish: Fish,
  wetland: Id,
  spawned: RunningWeek,
  way: Arrival,
) {
  require is_way_home(plain, fish, wetland, spawned, way)
  claim way.route.is_empty() or way.route[0].from == wetland
  claim every crossing in way.route {
    can_be_made(plain, crossing)
      and fish.returning.has(week_of_year(crossing.week))
      and spawned + fish.growing_weeks <= crossing.week < fish.spawning.first + 52
  }

  if fish.trip_home(wetland, spawned) is some(trip) {
    prove every river: Id {
      if leads_to(plain, trip, way.route, river, way.week) {
        keeps_to(plain, trip, way.route, way.week)
      }
    } by {
      each_crossing_is_allowed(plain, trip, way.route, river, way.week)
    }
  }
}

spec fn keeps_to(plain: Floodplain, trip: Trip, route: [Crossing], week: Int) -> Bool {
  (route.is_empty() or trip.starts.has(route[0].from))
    and (every crossing in route { is_allowed(plain, trip, crossing) and crossing.week <= week })
}

proof fn each_crossing_is_allowed(
  plain: Floodplain,
  trip: Trip,
  route: [Crossing],
  place: Id,
  week: Int,
) {
  claim if leads_to(plain, trip, route, place, week) { keeps_to(plain, trip, route, week) }

  if route.last() is some(last) {
    each_crossing_is_allowed(plain, trip, route[..route.size - 1], last.from, last.week)
  }
}
