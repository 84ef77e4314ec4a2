// What a round trip means for the fish that make it, crossing by crossing. This is stated without
// the trips that the search uses, so that a slip in those would show here.
import ../calendar { RunningWeek, week_of_year }
import ../fates { can_be_reached, can_be_used, is_round_trip, is_way_home, is_way_in }
import ../fish { Fish }
import ../floodplain { Floodplain, Id }
import ../routes { Arrival, Crossing, Trip, can_be_made, leads_to, suits_trip }

// Every round trip is one that the fish could really make.
// README.md relies on this, under "Routes".
pub proof fn round_trips_can_be_swum(
  plain: Floodplain,
  fish: Fish,
  wetland: Id,
  way_in: Arrival,
  way_home: Arrival,
) {
  require is_round_trip(plain, fish, wetland, way_in, way_home) and not plain.is_river(wetland)

  // The adults go from a river to the wetland, through open channels, in their spawning season.
  claim way_in.route.first() is some(first) and plain.is_river(first.from)
  claim way_in.route.last()?.to == wetland
  claim every crossing in way_in.route {
    can_be_made(plain, crossing)
      and fish.spawning.has(week_of_year(crossing.week))
      and crossing.week <= way_in.week
  }

  // The young go from the wetland to a river, and none leaves before it has been spawned and grown.
  claim way_home.route.first()?.from == wetland
  claim way_home.route.last() is some(last) and plain.is_river(last.to)
  claim every crossing in way_home.route {
    can_be_made(plain, crossing)
      and fish.returning.has(week_of_year(crossing.week))
      and way_in.week < way_in.week + fish.growing_weeks <= crossing.week < fish.spawning.first + 52
  }

  // The same induction over a route serves for the way in and for the way home.
  each_crossing_suits_trip(plain, fish.trip_in(plain), way_in.route, wetland, way_in.week)
  ways_home_can_be_swum(plain, fish, wetland, way_in.week, way_home)
}

// Each crossing begins where the one before it ended, and is no earlier than that one.
spec fn is_unbroken(route: [Crossing]) -> Bool {
  every i in 1..route.size {
    route[i - 1].to == route[i].from and route[i - 1].week <= route[i].week
  }
}

// The other way round: no journey that the fish could make is ruled out.
// README.md relies on this, under "Routes".
pub proof fn every_journey_counts(
  plain: Floodplain,
  fish: Fish,
  wetland: Id,
  route_in: List<Crossing>,
  route_home: List<Crossing>,
) {
  require is_unbroken(route_in) and route_in.size > 0

  spec arrival = route_in[route_in.size - 1]

  require plain.is_river(route_in[0].from) and arrival.to == wetland
  require every crossing in route_in {
    can_be_made(plain, crossing)
      and fish.spawning.has(week_of_year(crossing.week))
      and fish.spawning.first <= crossing.week < fish.spawning.first + 52
  }

  spec gets_home = is_unbroken(route_home)
    and route_home.first()?.from == wetland
    and (route_home.last() is some(last) and plain.is_river(last.to))
    and (every crossing in route_home {
      can_be_made(plain, crossing)
        and fish.returning.has(week_of_year(crossing.week))
        and arrival.week + fish.growing_weeks <= crossing.week < fish.spawning.first + 52
    })

  claim can_be_reached(plain, fish, wetland)
  claim if gets_home { can_be_used(plain, fish, wetland) }

  way_in = Arrival { week: arrival.week, route: route_in }
  leads_on(plain, fish.trip_in(plain), route_in)

  // Each route is taken with the week of its last crossing.
  prove is_way_in(plain, fish, wetland, way_in)
  if gets_home and route_home.last() is some(last) {
    // The young cross within the fish's year, so they're grown in time to have a trip home.
    prove arrival.week + fish.growing_weeks <= last.week <= fish.last_week()
    if fish.trip_home(wetland, arrival.week) is some(trip) { leads_on(plain, trip, route_home) }

    // The two routes together are the round trip that `can_be_used` asks for.
    prove is_round_trip(plain, fish, wetland, way_in, Arrival {
      week: last.week,
      route: route_home,
    })
  }
}

proof fn leads_on(plain: Floodplain, trip: Trip, route: [Crossing]) {
  require route.size > 0 and is_unbroken(route) and trip.starts.has(route[0].from)
  require every crossing in route { suits_trip(plain, trip, crossing) }

  spec last = route[route.size - 1]
  claim leads_to(plain, trip, route, last.to, last.week)

  if route.size > 1 { leads_on(plain, trip, route[..route.size - 1]) }
}

pub proof fn ways_home_can_be_swum(
  plain: Floodplain,
  fish: Fish,
  wetland: Id,
  spawned: RunningWeek,
  way: Arrival,
) {
  require is_way_home(plain, fish, wetland, spawned, way)
  claim way.route.is_empty() or way.route[0].from == wetland
  claim every crossing in way.route {
    can_be_made(plain, crossing)
      and fish.returning.has(week_of_year(crossing.week))
      and spawned + fish.growing_weeks <= crossing.week < fish.spawning.first + 52
  }

  if fish.trip_home(wetland, spawned) is some(trip) {
    prove every river: Id {
      if leads_to(plain, trip, way.route, river, way.week) {
        keeps_to(plain, trip, way.route, way.week)
      }
    } by {
      each_crossing_suits_trip(plain, trip, way.route, river, way.week)
    }
  }
}

spec fn keeps_to(plain: Floodplain, trip: Trip, route: [Crossing], week: Int) -> Bool {
  (route.is_empty() or trip.starts.has(route[0].from))
    and (every crossing in route { suits_trip(plain, trip, crossing) and crossing.week <= week })
}

proof fn each_crossing_suits_trip(
  plain: Floodplain,
  trip: Trip,
  route: [Crossing],
  place: Id,
  week: Int,
) {
  claim if leads_to(plain, trip, route, place, week) { keeps_to(plain, trip, route, week) }

  if route.last() is some(last) {
    each_crossing_suits_trip(plain, trip, route[..route.size - 1], last.from, last.week)
  }
}
