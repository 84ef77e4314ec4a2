// Why a trip of one week finds just the waters that are open to a river.
part of reasons

proof fn is_one_weeks_trip(
  plain: Floodplain,
  week: Week,
  trip: Trip,
  route: [Crossing],
  place: Id,
  by_week: Int,
) {
  require every id: Id { trip.starts.has(id) == plain.is_river(id) }
  require trip.first == week and trip.last == week and trip.season.has(week)
  claim leads_to(plain, trip, route, place, by_week)
    == (week <= by_week and is_open_way(plain, week, route, place))

  if route.last() is some(last) {
    is_one_weeks_trip(plain, week, trip, route[..route.size - 1], last.from, last.week)
  }
}
