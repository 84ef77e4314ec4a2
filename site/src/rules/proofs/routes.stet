// Why the search misses no route, and why a route stays open when more channels are.
part of routes

// By induction on the route: if the fish are at its last crossing in time, they make that one too.
proof fn no_route_is_missed(
  plain: Floodplain,
  trip: Trip,
  found: Arrivals,
  route: [Crossing],
  place: Id,
  week: Int,
) {
  require is_settled(plain, trip, found, trip.last + 1)
  require every start in trip.starts { is_there_by(found, start, trip.first) }
  claim if leads_to(plain, trip, route, place, week) { is_there_by(found, place, week) }

  if route.last() is some(last) {
    no_route_is_missed(plain, trip, found, route[..route.size - 1], last.from, last.week)
  }
}

// A route can still be swum if more channels are open, or the fish set out earlier.
pub proof fn still_leads(
  plain: Floodplain,
  trip: Trip,
  opened: Floodplain,
  earlier: Trip,
  route: [Crossing],
  place: Id,
  week: Int,
) {
  require is_as_open(plain, opened)
  require earlier.first <= trip.first
    and earlier.last == trip.last
    and earlier.season == trip.season
  require every start in trip.starts { earlier.starts.has(start) }
  claim if leads_to(plain, trip, route, place, week) {
    leads_to(opened, earlier, route, place, week)
  }

  if route.last() is some(last) {
    still_leads(plain, trip, opened, earlier, route[..route.size - 1], last.from, last.week)
  }
}
