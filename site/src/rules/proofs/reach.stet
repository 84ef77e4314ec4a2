// Where fish can be by a given week, whichever route they take.
import ../floodplain { Floodplain, Id }
import ../routes { Crossing, Trip, is_as_open, leads_to, still_leads, suits_trip }

pub spec fn can_reach(plain: Floodplain, trip: Trip, place: Id, week: Int) -> Bool {
  any route: List<Crossing> { leads_to(plain, trip, route, place, week) }
}

pub proof fn can_set_out(plain: Floodplain, trip: Trip, place: Id, week: Int) {
  claim if trip.starts.has(place) and trip.first <= week { can_reach(plain, trip, place, week) }

  prove if trip.starts.has(place) and trip.first <= week { leads_to(plain, trip, [], place, week) }
}

pub proof fn can_wait(plain: Floodplain, trip: Trip, place: Id, week: Int, later: Int) {
  claim if can_reach(plain, trip, place, week) { trip.first <= week }
  claim if can_reach(plain, trip, place, week) and week <= later {
    can_reach(plain, trip, place, later)
  }
}

// Fish that follow a route can be at each place that it has come to by `now`.
pub proof fn passes_through(
  plain: Floodplain,
  trip: Trip,
  route: [Crossing],
  place: Id,
  week: Int,
  now: Int,
) {
  require leads_to(plain, trip, route, place, week)
  claim every crossing in route {
    if crossing.week <= now { can_reach(plain, trip, crossing.to, now) }
  }

  last = route.last() else return
  passes_through(plain, trip, route[..route.size - 1], last.from, last.week, now)

  // The whole route is the one that reaches the last place.
  prove if last.week <= now { leads_to(plain, trip, route, last.to, now) }
}

// Fish can still get there if more channels are open, or they set out earlier.
pub proof fn can_still_reach(
  plain: Floodplain,
  trip: Trip,
  opened: Floodplain,
  earlier: Trip,
  place: Id,
  week: Int,
) {
  require is_as_open(plain, opened)
  require earlier.first <= trip.first and identical(earlier, Trip { ..trip, first: earlier.first })
  claim if can_reach(plain, trip, place, week) { can_reach(opened, earlier, place, week) }

  prove every route: List<Crossing> {
    if leads_to(plain, trip, route, place, week) { leads_to(opened, earlier, route, place, week) }
  } by {
    still_leads(plain, trip, opened, earlier, route, place, week)
  }
}

// A List can only hold so many crossings, so the longer route has to lose its loops.
pub proof fn can_cross(plain: Floodplain, trip: Trip, crossing: Crossing, week: Int) {
  claim if can_reach(plain, trip, crossing.from, crossing.week)
      and suits_trip(plain, trip, crossing)
      and crossing.week <= week {
    can_reach(plain, trip, crossing.to, week)
  }

  prove every route: List<Crossing> {
    if leads_to(plain, trip, route + [crossing], crossing.to, week) {
      can_reach(plain, trip, crossing.to, week)
    }
  } by {
    short = without_loops(route + [crossing])
    loops_can_go(plain, trip, route + [crossing], crossing.to, week)
    pigeonhole(short, each => each.channel, plain.channels.keys())
  }
}

// A route to the same place that uses no channel twice.
spec fn without_loops(route: [Crossing]) -> [Crossing] {
  last = route.last() else return []
  before = without_loops(route[..route.size - 1])
  at = before.find_where(crossing => crossing.channel == last.channel) else return before + [last]
  if before[at].to == last.to { before[..at + 1] } else { before[..at] }
}

proof fn loops_can_go(plain: Floodplain, trip: Trip, route: [Crossing], place: Id, week: Int) {
  require leads_to(plain, trip, route, place, week)
  claim leads_to(plain, trip, without_loops(route), place, week)
  claim without_loops(route).all_distinct(crossing => crossing.channel)
  claim every crossing in without_loops(route) { plain.channels.has(crossing.channel) }

  last = route.last() else return
  before = without_loops(route[..route.size - 1])
  loops_can_go(plain, trip, route[..route.size - 1], last.from, last.week)
  if before.find_where(crossing => crossing.channel == last.channel) is some(at) {
    can_stop_short(plain, trip, before, last.from, last.week, at)
  }
}

proof fn can_stop_short(
  plain: Floodplain,
  trip: Trip,
  route: [Crossing],
  place: Id,
  week: Int,
  at: Int,
) {
  require leads_to(plain, trip, route, place, week) and 0 <= at < route.size
  claim leads_to(plain, trip, route[..at + 1], route[at].to, week)

  last = route[route.size - 1]
  if at < route.size - 1 {
    can_stop_short(plain, trip, route[..route.size - 1], last.from, last.week, at)
  }
}
