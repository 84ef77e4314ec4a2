// Explains a wetland's fate: the routes that the fish take, or the channels that stop them.
import ./calendar { RunningWeek, Week, week_of_year, whole_year }
import ./fates { Survey }
import ./fish { Fish }
import ./floodplain { Channel, Floodplain, Id }
import ./routes { Arrival, Arrivals, Crossing, Trip, arrivals, can_be_made, leads_to }
import ./words { listed, metres }

part proofs/reasons

pub fn explain(plain: Floodplain, fish: Fish, found: Survey, wetland: Id) -> Text {
  match found.fates[wetland] {
    :useful(way_in, way_home) =>
      "In by {channel_names(plain, way_in)}. Home by {channel_names(plain, way_home)}."
    :stranded(way_in) => why_stranded(plain, fish, wetland, way_in.week)
    :unreached => {
      reasons =
        obstacles(plain, fish.trip_in(plain), found.adults, [wetland], "when the adults would come")
      if reasons.is_empty() { "No channels lead here from a river." } else { reasons.join(" ") }
    }
  }
}

fn channel_names(plain: Floodplain, way: Arrival) -> Text {
  listed(way.route.map(crossing => plain.channels[crossing.channel].name))
}

fn why_stranded(plain: Floodplain, fish: Fish, wetland: Id, spawned: RunningWeek) -> Text {
  too_late = "Once grown, the young have no week to return in before the next spawning run."
  trip = fish.trip_home(wetland, spawned) else return too_late
  if weeks_from(trip, trip.first).is_empty() { return too_late }
  obstacles(plain, trip, arrivals(plain, trip), plain.rivers(), "when the young would leave")
    .join(" ")
}

// Describes each channel that the fish come up against on their way to the goals.
fn obstacles(
  plain: Floodplain,
  trip: Trip,
  found: Arrivals,
  goals: List<Id>,
  time: Str,
) -> List<Text> {
  beyond = joined_to(plain, goals, found)
  var reasons = List<Text>()
  for _, channel in plain.channels {
    for (near, far) in [(channel.from, channel.to), (channel.to, channel.from)] {
      if found.get(near) is some(arrival) and beyond.has(far) {
        reasons.push(describe(plain, channel, weeks_from(trip, arrival.week), time))
      }
    }
  }

  reasons
}

// The water bodies from which some channels, open or not, lead to a goal without meeting the fish.
fn joined_to(plain: Floodplain, goals: List<Id>, found: Arrivals) -> Set<Id> {
  var joined = Set.of(goals), waiting = goals
  while waiting.pop() is some(place) {
    for _, channel in plain.channels {
      if not channel.touches(place) { continue }
      other = if channel.from == place { channel.to } else { channel.from }
      if found.has(other) or joined.has(other) { continue }
      joined.add(other)
      waiting.push(other)
    }
  }

  joined
}

fn weeks_from(trip: Trip, first: RunningWeek) -> List<Week> {
  var weeks = List<Week>()
  for week in first..=trip.last {
    if trip.season.has(week_of_year(week)) { weeks.push(week_of_year(week)) }
  }

  weeks
}

// `weeks` are those in which the fish are at the channel and in season, and `time` names them.
fn describe(plain: Floodplain, channel: Channel, weeks: [Week], time: Str) -> Text {
  highest = weeks.map(week => plain.levels[week - 1]).max() else panic("fish arrive in season")
  is_ever_open = weeks.any(week => channel.is_gate_open(week))
  if highest < channel.passable_at {
    need = "{channel.name} needs {metres(channel.passable_at)}"
    gate = if is_ever_open { "" } else { " Its gate is shut, too." }
    return "{need}, but the river is {metres(highest)} at most {time}.{gate}"
  }

  if is_ever_open {
    "The gate on {channel.name} is open only at low water {time}."
  } else {
    "The gate on {channel.name} is shut {time}."
  }
}

// The route goes from a river to `place`, and each of its channels lets fish through in this week.
spec fn is_open_way(plain: Floodplain, week: Week, route: [Crossing], place: Id) -> Bool {
  last = route.last() else return plain.is_river(place)
  (last.to, last.week) == (place, week)
    and can_be_made(plain, last)
    and is_open_way(plain, week, route[..route.size - 1], last.from)
}

// The water bodies that have open channels all the way to a river in this one week.
pub fn open_to_river(plain: Floodplain, week: Week) -> Set<Id> {
  claim terminates
  claim never panics
  claim every place: Id {
    result.has(place) == (any route: List<Crossing> { is_open_way(plain, week, route, place) })
  }

  trip = Trip { starts: plain.rivers(), first: week, last: week, season: whole_year }
  prove every route: List<Crossing>, place: Id {
    if is_open_way(plain, week, route, place) { leads_to(plain, trip, route, place, week) }
  } by {
    is_one_weeks_trip(plain, week, trip, route, place, week)
  }

  prove every route: List<Crossing>, place: Id, by_week: Int {
    leads_to(plain, trip, route, place, by_week)
      == (week <= by_week and is_open_way(plain, week, route, place))
  } by {
    is_one_weeks_trip(plain, week, trip, route, place, by_week)
  }

  Set.of(arrivals(plain, trip).keys())
}
