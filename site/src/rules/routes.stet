// Follows fish week by week, and finds the first week in which they can be in each water body.
//
// Fish cross any number of open channels in a week, and can wait in any water body for the next
// one to open.
import ./calendar { RunningWeek, Span, week_of_year }
import ./floodplain { Channel, Floodplain, Id, lets_fish_through }

part proofs/routes

// The fish are in all of `starts` from week `first`. They move until week `last`, but only in
// season.
pub data Trip { starts: List<Id>, first: RunningWeek, last: RunningWeek, season: Span }

pub data Crossing { channel: Id, from: Id, to: Id, week: RunningWeek }
pub data Arrival { week: RunningWeek, route: List<Crossing> }
pub type Arrivals = Map<Id, Arrival>

// The crossing goes from one end of a channel to the other, in a week when that lets fish through.
pub spec fn can_be_made(plain: Floodplain, crossing: Crossing) -> Bool {
  channel = plain.channels.get(crossing.channel) else return false
  ends = (crossing.from, crossing.to)
  (ends == (channel.from, channel.to) or ends == (channel.to, channel.from))
    and lets_fish_through(channel, plain.levels, week_of_year(crossing.week))
}

// Every crossing that can be made in `before` can be made in `after`.
pub spec fn is_as_open(before: Floodplain, after: Floodplain) -> Bool {
  every crossing: Crossing {
    if can_be_made(before, crossing) { can_be_made(after, crossing) }
  }
}

// The crossing can be made, and falls in the weeks and the season of this trip.
pub spec fn suits_trip(plain: Floodplain, trip: Trip, crossing: Crossing) -> Bool {
  can_be_made(plain, crossing)
    and trip.first <= crossing.week <= trip.last
    and trip.season.has(week_of_year(crossing.week))
}

// Whether fish that follow this route are in `place` by `week`. Each crossing has to suit the trip,
// begin where the one before it ended, and be no earlier than that one.
pub spec fn leads_to(
  plain: Floodplain,
  trip: Trip,
  route: [Crossing],
  place: Id,
  week: Int,
) -> Bool {
  last = route.last() else return trip.starts.has(place) and trip.first <= week
  last.to == place
    and last.week <= week
    and suits_trip(plain, trip, last)
    and leads_to(plain, trip, route[..route.size - 1], last.from, last.week)
}

pub spec fn is_there_by(found: Arrivals, place: Id, week: Int) -> Bool {
  found.get(place) is some(arrival) and arrival.week <= week
}

// Each arrival is no later than `week`, and has a route that can be swum.
spec fn are_real(plain: Floodplain, trip: Trip, found: Arrivals, week: Int) -> Bool {
  every place, arrival in found {
    arrival.week <= week and leads_to(plain, trip, arrival.route, place, arrival.week)
  }
}

// `after` has all the arrivals of `before`, and any others are in this week.
spec fn adds_only_in(week: Int, before: Arrivals, after: Arrivals) -> Bool {
  (every place, arrival in before { after.get(place) == arrival })
    and (every place, arrival in after { before.has(place) or arrival.week == week })
}

// No crossing before `week` would take the fish anywhere sooner.
spec fn is_settled(plain: Floodplain, trip: Trip, found: Arrivals, week: Int) -> Bool {
  every crossing: Crossing {
    if crossing.week < week
        and suits_trip(plain, trip, crossing)
        and is_there_by(found, crossing.from, crossing.week) {
      is_there_by(found, crossing.to, crossing.week)
    }
  }
}

// Every channel that's open in this week has fish at both ends or at neither.
pub spec fn is_spread<T>(plain: Floodplain, found: Map<Id, T>, week: RunningWeek) -> Bool {
  every _, channel in plain.channels {
    if lets_fish_through(channel, plain.levels, week_of_year(week)) {
      found.has(channel.from) == found.has(channel.to)
    }
  }
}

// Every route that was found can be swum. No route that can be swum was missed, or is quicker.
pub spec fn are_first_arrivals(plain: Floodplain, trip: Trip, found: Arrivals) -> Bool {
  (every place, arrival in found { leads_to(plain, trip, arrival.route, place, arrival.week) })
    and (every route: List<Crossing>, place: Id, week: Int {
      if leads_to(plain, trip, route, place, week) { is_there_by(found, place, week) }
    })
}

pub fn arrivals(plain: Floodplain, trip: Trip) -> Arrivals {
  claim are_first_arrivals(plain, trip, result)
  claim terminates
  claim never panics

  var found = at_starts(plain, trip)
  for week in trip.first..=trip.last {
    invariant are_real(plain, trip, found, week) and is_settled(plain, trip, found, week)

    if trip.season.has(week_of_year(week)) { spread(plain, trip, week, edit found) }
  }

  prove every route: List<Crossing>, place: Id, week: Int {
    if leads_to(plain, trip, route, place, week) { is_there_by(found, place, week) }
  } by {
    no_route_is_missed(plain, trip, found, route, place, week)
  }

  found
}

fn at_starts(plain: Floodplain, trip: Trip) -> Arrivals {
  claim are_real(plain, trip, result, trip.first)
  claim every start in trip.starts { is_there_by(result, start, trip.first) }

  var found = Arrivals()
  for start in trip.starts { found[start] = Arrival { week: trip.first, route: [] } }

  found
}

// Takes the fish as far as they can go in one week.
fn spread(plain: Floodplain, trip: Trip, week: RunningWeek, edit found: Arrivals) {
  proved require trip.first <= week <= trip.last and trip.season.has(week_of_year(week))
  proved require are_real(plain, trip, found, week)
  claim are_real(plain, trip, found, week) and adds_only_in(week, old found, found)
  claim is_spread(plain, found, week)

  loop {
    decreases channels_left(plain.channels.values(), found)

    crossing = next_crossing(plain, week, found) else return
    route = found[crossing.from].route + [crossing]

    found[crossing.to] = Arrival { week, route }
  }
}

spec fn is_left(channel: Channel, found: Arrivals) -> Bool {
  not (found.has(channel.from) and found.has(channel.to))
}

// How many channels don't yet have fish at both ends.
spec fn channels_left(channels: [Channel], found: Arrivals) -> Int {
  channels.count(channel => is_left(channel, found))
}

// Looks for an open channel that has fish at just one end.
pub fn next_crossing<T>(plain: Floodplain, week: RunningWeek, found: Map<Id, T>) -> Crossing? {
  claim if result is none { is_spread(plain, found, week) }
  claim if result is some(crossing) {
    crossing.week == week
      and can_be_made(plain, crossing)
      and found.has(crossing.from)
      and not found.has(crossing.to)
  }

  for id, channel in plain.channels {
    (from, to) = (channel.from, channel.to)
    if found.has(from) == found.has(to) { continue }
    if channel.passage(plain.levels, week_of_year(week)) != :passable { continue }
    if found.has(from) { return Crossing { channel: id, from, to, week } }
    return Crossing { channel: id, from: to, to: from, week }
  }

  none
}
