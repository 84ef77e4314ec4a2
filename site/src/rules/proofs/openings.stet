// What the fish can do if one gate is opened in some extra weeks.
//
// Fish can wait, so no journey needs the extra weeks twice. It gets to the gate without them,
// crosses in one of them, and goes on without them.
import ../calendar { RunningWeek, Week, week_of_year }
import ../fates { can_be_used, is_round_trip, total_useful }
import ../fish { Fish }
import ../floodplain { Floodplain, Hectares, Id }
import ../routes { Arrival, Crossing, Trip, can_be_made, leads_to }
import ./reach { can_cross, can_reach, can_set_out, can_still_reach, can_wait }

// The channel is deep enough in this week, so only its gate keeps the fish from crossing.
pub spec fn is_shut(plain: Floodplain, channel: Id, week: Week) -> Bool {
  plain.channels.get(channel) is some(gate) and gate.passage(plain.levels, week) == :gate_shut
}

// `opened` differs from `plain` just in that this gate is open in these weeks too.
spec fn is_opened(plain: Floodplain, channel: Id, weeks: [Week], opened: Floodplain) -> Bool {
  gate = plain.channels.get(channel) else return false
  identical(opened.waters, plain.waters)
    and (every crossing: Crossing {
      week = week_of_year(crossing.week)
      ends = (crossing.from, crossing.to)
      can_be_made(opened, crossing)
        == (can_be_made(plain, crossing)
          or (crossing.channel == channel
            and (ends == (gate.from, gate.to) or ends == (gate.to, gate.from))
            and is_shut(plain, channel, week)
            and weeks.has(week)))
    })
}

// This is one of the extra weeks, and fish on this trip could use it.
spec fn is_extra(
  plain: Floodplain,
  channel: Id,
  weeks: [Week],
  trip: Trip,
  week: RunningWeek,
) -> Bool {
  is_shut(plain, channel, week_of_year(week))
    and weeks.has(week_of_year(week))
    and trip.season.has(week_of_year(week))
    and week <= trip.last
}

spec fn is_at_gate(plain: Floodplain, channel: Id, trip: Trip, week: RunningWeek) -> Bool {
  gate = plain.channels.get(channel) else return false
  can_reach(plain, trip, gate.from, week) or can_reach(plain, trip, gate.to, week)
}

// The rest of the trip, for fish that are on both sides of the gate in this week.
spec fn onward(plain: Floodplain, channel: Id, trip: Trip, week: RunningWeek) -> Trip {
  gate = plain.channels.get(channel) else return trip
  Trip { starts: [gate.from, gate.to], first: week, last: trip.last, season: trip.season }
}

// Fish that cross the gate in the week `crossed` can be in `place` by `week`.
spec fn goes_through(
  plain: Floodplain,
  channel: Id,
  weeks: [Week],
  trip: Trip,
  crossed: RunningWeek,
  place: Id,
  week: Int,
) -> Bool {
  is_extra(plain, channel, weeks, trip, crossed)
    and is_at_gate(plain, channel, trip, crossed)
    and can_reach(plain, onward(plain, channel, trip, crossed), place, week)
}

// Fish can be in `place` by `week`, with one crossing in an extra week or with none.
spec fn can_reach_with(
  plain: Floodplain,
  channel: Id,
  weeks: [Week],
  trip: Trip,
  place: Id,
  week: Int,
) -> Bool {
  can_reach(plain, trip, place, week)
    or (any crossed: RunningWeek {
      goes_through(plain, channel, weeks, trip, crossed, place, week)
    })
}

proof fn one_crossing_is_enough(
  plain: Floodplain,
  channel: Id,
  weeks: [Week],
  opened: Floodplain,
  trip: Trip,
  place: Id,
  week: Int,
) {
  require is_opened(plain, channel, weeks, opened)
  claim can_reach(opened, trip, place, week)
    == can_reach_with(plain, channel, weeks, trip, place, week)

  can_still_reach(plain, trip, opened, trip, place, week)
  prove every route: List<Crossing> {
    if leads_to(opened, trip, route, place, week) {
      can_reach_with(plain, channel, weeks, trip, place, week)
    }
  } by {
    cut_at_gate(plain, channel, weeks, opened, trip, route, place, week)
  }

  prove every crossed: RunningWeek, route: List<Crossing> {
    if is_extra(plain, channel, weeks, trip, crossed)
        and is_at_gate(plain, channel, trip, crossed)
        and leads_to(plain, onward(plain, channel, trip, crossed), route, place, week) {
      can_reach(opened, trip, place, week)
    }
  } by {
    join_at_gate(plain, channel, weeks, opened, trip, crossed, route, place, week)
  }
}

proof fn cut_at_gate(
  plain: Floodplain,
  channel: Id,
  weeks: [Week],
  opened: Floodplain,
  trip: Trip,
  route: [Crossing],
  place: Id,
  week: Int,
) {
  require is_opened(plain, channel, weeks, opened) and leads_to(opened, trip, route, place, week)
  claim can_reach_with(plain, channel, weeks, trip, place, week)

  last = route.last() else return
  cut_at_gate(plain, channel, weeks, opened, trip, route[..route.size - 1], last.from, last.week)
  can_cross(plain, trip, last, week)
  can_set_out(plain, onward(plain, channel, trip, last.week), place, week)

  // Either this is the route's first crossing in an extra week, or the one before serves for it
  // too.
  prove if can_reach(plain, trip, last.from, last.week) and not can_be_made(plain, last) {
    goes_through(plain, channel, weeks, trip, last.week, place, week)
  }

  prove every crossed: RunningWeek {
    if goes_through(plain, channel, weeks, trip, crossed, last.from, last.week) {
      goes_through(plain, channel, weeks, trip, crossed, place, week)
    }
  } by {
    rest = onward(plain, channel, trip, crossed)
    can_cross(plain, rest, last, week)
  }
}

proof fn join_at_gate(
  plain: Floodplain,
  channel: Id,
  weeks: [Week],
  opened: Floodplain,
  trip: Trip,
  crossed: RunningWeek,
  route: [Crossing],
  place: Id,
  week: Int,
) {
  require is_opened(plain, channel, weeks, opened)
  require is_extra(plain, channel, weeks, trip, crossed)
    and is_at_gate(plain, channel, trip, crossed)
  require leads_to(plain, onward(plain, channel, trip, crossed), route, place, week)
  claim can_reach(opened, trip, place, week)

  if route.last() is some(last) {
    join_at_gate(
      plain,
      channel,
      weeks,
      opened,
      trip,
      crossed,
      route[..route.size - 1],
      last.from,
      last.week,
    )
    can_cross(opened, trip, last, week)
  } else {
    gate = plain.channels[channel]
    from = if can_reach(plain, trip, gate.from, crossed) { gate.from } else { gate.to }
    can_still_reach(plain, trip, opened, trip, from, crossed)
    can_cross(opened, trip, Crossing { channel, from, to: place, week: crossed }, week)
  }
}

// Adults can be in the wetland by the week `spawned`, and their young in the river by the week
// `home`.
spec fn is_round_trip_with(
  plain: Floodplain,
  channel: Id,
  weeks: [Week],
  fish: Fish,
  wetland: Id,
  spawned: RunningWeek,
  river: Id,
  home: RunningWeek,
) -> Bool {
  trip_home = fish.trip_home(wetland, spawned) else return false
  plain.is_river(river)
    and can_reach_with(plain, channel, weeks, fish.trip_in(plain), wetland, spawned)
    and can_reach_with(plain, channel, weeks, trip_home, river, home)
}

spec fn can_be_used_with(
  plain: Floodplain,
  channel: Id,
  weeks: [Week],
  fish: Fish,
  wetland: Id,
) -> Bool {
  any spawned: RunningWeek, river: Id, home: RunningWeek {
    is_round_trip_with(plain, channel, weeks, fish, wetland, spawned, river, home)
  }
}

// The area that the fish could use if the gate were open in these weeks too.
pub spec fn useful_with(plain: Floodplain, channel: Id, weeks: [Week], fish: Fish) -> Hectares {
  opaque
  plain.waters.entry_list()
    .sum(entry => if can_be_used_with(plain, channel, weeks, fish, entry.key) {
      entry.value.area()
    } else {
      0
    })
}

proof fn is_used_just_so(
  plain: Floodplain,
  channel: Id,
  weeks: [Week],
  opened: Floodplain,
  fish: Fish,
  wetland: Id,
) {
  require is_opened(plain, channel, weeks, opened)
  claim can_be_used(opened, fish, wetland) == can_be_used_with(plain, channel, weeks, fish, wetland)

  prove identical(fish.trip_in(opened), fish.trip_in(plain))
  prove every trip: Trip, place: Id, week: RunningWeek {
    can_reach(opened, trip, place, week) == can_reach_with(plain, channel, weeks, trip, place, week)
  } by {
    one_crossing_is_enough(plain, channel, weeks, opened, trip, place, week)
  }

  prove every way_in: Arrival, way_home: Arrival {
    if is_round_trip(opened, fish, wetland, way_in, way_home) {
      any river: Id {
        is_round_trip_with(plain, channel, weeks, fish, wetland, way_in.week, river, way_home.week)
      }
    }
  }

  prove every spawned: RunningWeek, river: Id, home: RunningWeek, route_in: List<Crossing>, route_home: List<Crossing> {
    if fish.trip_home(wetland, spawned) is some(trip)
        and plain.is_river(river)
        and leads_to(opened, fish.trip_in(plain), route_in, wetland, spawned)
        and leads_to(opened, trip, route_home, river, home) {
      is_round_trip(
        opened,
        fish,
        wetland,
        Arrival { week: spawned, route: route_in },
        Arrival { week: home, route: route_home },
      )
    }
  }
}

// `useful_with` is the area that a survey would find once the gate had been opened.
pub proof fn is_as_surveyed(
  plain: Floodplain,
  channel: Id,
  weeks: [Week],
  opened: Floodplain,
  fish: Fish,
) {
  require is_opened(plain, channel, weeks, opened)
  claim useful_with(plain, channel, weeks, fish) == total_useful(opened, fish)

  prove every wetland: Id {
    can_be_used(opened, fish, wetland) == can_be_used_with(plain, channel, weeks, fish, wetland)
  } by {
    is_used_just_so(plain, channel, weeks, opened, fish, wetland)
  }
}

// The first of the extra weeks in which adults are at the gate.
spec fn week_in(plain: Floodplain, channel: Id, weeks: [Week], fish: Fish) -> RunningWeek? {
  trip = fish.trip_in(plain)
  range_list(1, 105).first_where(
    week => is_extra(plain, channel, weeks, trip, week) and is_at_gate(plain, channel, trip, week)
  )
}

// The last of the extra weeks after which young can get home from the gate.
spec fn week_out(plain: Floodplain, channel: Id, weeks: [Week], fish: Fish) -> RunningWeek? {
  range_list(1, 105).last_where(week => lets_young_home(plain, channel, weeks, fish, week))
}

spec fn lets_young_home(
  plain: Floodplain,
  channel: Id,
  weeks: [Week],
  fish: Fish,
  week: RunningWeek,
) -> Bool {
  trip = Trip { starts: [], first: week, last: fish.last_week(), season: fish.returning }
  is_extra(plain, channel, weeks, trip, week)
    and (any river: Id, home: RunningWeek {
      plain.is_river(river) and can_reach(plain, onward(plain, channel, trip, week), river, home)
    })
}

spec fn keeps(kept: [Week], needed: RunningWeek?) -> Bool {
  week = needed else return true
  kept.has(week_of_year(week))
}

// Of any extra weeks, two do all the good. Adults that cross early can wait beyond the gate, and
// young that are ready early can wait before it.
pub proof fn two_weeks_are_enough(
  plain: Floodplain,
  channel: Id,
  weeks: [Week],
  kept: [Week],
  fish: Fish,
) {
  claim if keeps(kept, week_in(plain, channel, weeks, fish))
      and keeps(kept, week_out(plain, channel, weeks, fish)) {
    useful_with(plain, channel, weeks, fish) <= useful_with(plain, channel, kept, fish)
  }

  if not keeps(kept, week_in(plain, channel, weeks, fish)) { return }
  if not keeps(kept, week_out(plain, channel, weeks, fish)) { return }
  prove every wetland: Id, spawned: RunningWeek, river: Id, home: RunningWeek {
    if is_round_trip_with(plain, channel, weeks, fish, wetland, spawned, river, home) {
      can_be_used_with(plain, channel, kept, fish, wetland)
    }
  } by {
    adults_can_cross_first(plain, channel, weeks, kept, fish, wetland, spawned)
    if fish.trip_home(wetland, spawned) is some(trip) {
      young_can_cross_last(plain, channel, weeks, kept, fish, trip, river, home)
      prove every other: Id, week: RunningWeek {
        if plain.is_river(other) and can_reach_with(plain, channel, kept, trip, other, week) {
          is_round_trip_with(plain, channel, kept, fish, wetland, spawned, other, week)
        }
      }
    }
  }
}

proof fn adults_can_cross_first(
  plain: Floodplain,
  channel: Id,
  weeks: [Week],
  kept: [Week],
  fish: Fish,
  wetland: Id,
  spawned: RunningWeek,
) {
  require keeps(kept, week_in(plain, channel, weeks, fish))
  require can_reach_with(plain, channel, weeks, fish.trip_in(plain), wetland, spawned)
  claim can_reach_with(plain, channel, kept, fish.trip_in(plain), wetland, spawned)

  trip = fish.trip_in(plain)
  prove every crossed: RunningWeek {
    if goes_through(plain, channel, weeks, trip, crossed, wetland, spawned) {
      week_in(plain, channel, weeks, fish) is some(first)
        and goes_through(plain, channel, kept, trip, first, wetland, spawned)
    }
  } by {
    prove range_list(1, 105)[crossed - 1] == crossed
    if week_in(plain, channel, weeks, fish) is some(first) {
      can_still_reach(
        plain,
        onward(plain, channel, trip, crossed),
        plain,
        onward(plain, channel, trip, first),
        wetland,
        spawned,
      )
    }
  }
}

proof fn young_can_cross_last(
  plain: Floodplain,
  channel: Id,
  weeks: [Week],
  kept: [Week],
  fish: Fish,
  trip: Trip,
  river: Id,
  home: RunningWeek,
) {
  require keeps(kept, week_out(plain, channel, weeks, fish))
  require trip.last == fish.last_week() and trip.season == fish.returning
  require plain.is_river(river) and can_reach_with(plain, channel, weeks, trip, river, home)
  claim any other: Id, week: RunningWeek {
    plain.is_river(other) and can_reach_with(plain, channel, kept, trip, other, week)
  }

  prove every crossed: RunningWeek {
    if goes_through(plain, channel, weeks, trip, crossed, river, home) {
      week_out(plain, channel, weeks, fish) is some(last) and is_at_gate(plain, channel, trip, last)
    }
  } by {
    prove range_list(1, 105)[crossed - 1] == crossed
      and lets_young_home(plain, channel, weeks, fish, crossed)
    if week_out(plain, channel, weeks, fish) is some(last) {
      can_wait(plain, trip, plain.channels[channel].from, crossed, last)
      can_wait(plain, trip, plain.channels[channel].to, crossed, last)
    }
  }

  if week_out(plain, channel, weeks, fish) is some(last)
      and is_at_gate(plain, channel, trip, last) {
    prove any other: Id, week: RunningWeek {
      plain.is_river(other) and goes_through(plain, channel, kept, trip, last, other, week)
    }
  }
}

// Only the weeks in which the gate is what stops the fish make a difference.
pub proof fn more_weeks_gain_no_less(
  plain: Floodplain,
  channel: Id,
  weeks: [Week],
  more: [Week],
  fish: Fish,
) {
  require every week in weeks {
    if is_shut(plain, channel, week) { more.has(week) }
  }

  claim useful_with(plain, channel, weeks, fish) <= useful_with(plain, channel, more, fish)

  two_weeks_are_enough(plain, channel, weeks, more, fish)
}
