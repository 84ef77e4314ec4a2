// The lemmas that tie the searches for a level and for a gate's weeks to the gains that the page
// shows.
part of ideas

import ../floodplain { lets_fish_through }
import ./digging { gains_no_more }
import ./openings { two_weeks_are_enough }

proof fn digging_gains_the_added_area(plain: Floodplain, channel: Id, fish: Fish) {
  require plain.channels.has(channel)
  claim every level: Level {
    if gain(plain, [Proposal { channel, work: :dig(level) }], fish) returns gained {
      gained.area == useful_at(plain, channel, level, fish) - total_useful(plain, fish)
    }
  } by {
    if carry_out(plain, [Proposal { channel, work: :dig(level) }]) returns dug {
      is_as_dug(plain, channel, level, dug, fish)
    }
  }
}

// `levels` are those of the river that are too low for the channel, from the lowest up. Digging to
// any other level gains no more than digging to the next of these above it.
proof fn only_these_levels_matter(plain: Floodplain, channel: Id, levels: [Level], fish: Fish) {
  require plain.channels.has(channel)
  require every river in plain.levels {
    river >= plain.channels[channel].passable_at or levels.has(river)
  }

  require every i in 0..levels.size {
    every j in i..levels.size { levels[i] <= levels[j] }
  }

  claim every level: Level, i: Int {
    if 0 <= i < levels.size and (i == 0 or levels[i - 1] < level) {
      useful_at(plain, channel, level, fish) <= useful_at(plain, channel, levels[i], fish)
    }
  } by {
    gains_no_more(plain, channel, level, levels[i], fish)
  }

  claim every level: Level {
    total_useful(plain, fish) <= useful_at(plain, channel, level, fish)
      and (if levels.is_empty() or levels[levels.size - 1] < level {
        useful_at(plain, channel, level, fish) == total_useful(plain, fish)
      })
  } by {
    gains_no_more(plain, channel, level, level, fish)
  }
}

proof fn opening_gains_the_added_area(plain: Floodplain, channel: Id, fish: Fish) {
  require plain.channels.has(channel)
  claim every spans: List<Span> {
    if gain(plain, [Proposal { channel, work: :open_gate(spans) }], fish) returns gained {
      gained.area
        == useful_with(plain, channel, weeks_in(spans), fish)
          - useful_with(plain, channel, [], fish)
    }
  } by {
    holds_for_one_opening(plain, channel, spans, fish)
  }
}

// The lemma above, for one choice of weeks.
proof fn holds_for_one_opening(plain: Floodplain, channel: Id, spans: List<Span>, fish: Fish) {
  require plain.channels.has(channel)
  claim if gain(plain, [Proposal { channel, work: :open_gate(spans) }], fish) returns gained {
    gained.area
      == useful_with(plain, channel, weeks_in(spans), fish) - useful_with(plain, channel, [], fish)
  }

  is_as_surveyed(plain, channel, [], plain, fish)
  if carry_out(plain, [Proposal { channel, work: :open_gate(spans) }]) returns opened {
    prove every week: Week {
      opened.channels[channel].is_gate_open(week)
        == (plain.channels[channel].is_gate_open(week) or weeks_in(spans).has(week))
    }

    prove every id, before in plain.channels {
      opened.channels[id].passable_at == before.passable_at
    }

    prove every id, before in plain.channels {
      every week: Week {
        lets_fish_through(opened.channels[id], plain.levels, week)
          == (lets_fish_through(before, plain.levels, week)
            or (id == channel and is_shut(plain, channel, week) and weeks_in(spans).has(week)))
      }
    }

    is_as_surveyed(plain, channel, weeks_in(spans), opened, fish)
  }
}

// Weeks are no more, and gain no less, for being written as spans or as part of the whole year.
proof fn spans_serve_as_weeks(plain: Floodplain, channel: Id, weeks: [Week], fish: Fish) {
  claim useful_with(plain, channel, weeks, fish)
    <= useful_with(plain, channel, weeks_in([whole_year]), fish)
  claim every spans: List<Span> {
    if (every week: Week { spans.any(span => span.has(week)) == weeks.has(week) }) {
      weeks_in(spans).size <= weeks.size
        and useful_with(plain, channel, weeks, fish)
          <= useful_with(plain, channel, weeks_in(spans), fish)
    }
  } by {
    pigeonhole(weeks_in(spans), week => week, weeks)
    more_weeks_gain_no_less(plain, channel, weeks, weeks_in(spans), fish)
  }

  more_weeks_gain_no_less(plain, channel, weeks, weeks_in([whole_year]), fish)
}

// A week that wasn't tried alone is among those that fell short together, or makes no difference.
proof fn no_one_week_will_do(
  plain: Floodplain,
  channel: Id,
  shut: [Week],
  late: Int,
  most: Hectares,
  fish: Fish,
) {
  require every week: Week { shut.has(week) == is_shut(plain, channel, week) }
  require 0 <= late < shut.size and useful_with(plain, channel, shut[..late], fish) < most
  require every week in shut[late..] { useful_with(plain, channel, [week], fish) < most }
  claim every fewer: List<Week> {
    if fewer.size < 2 { useful_with(plain, channel, fewer, fish) < most }
  } by {
    if not (fewer.size == 1 and shut[late..].has(fewer[0])) {
      more_weeks_gain_no_less(plain, channel, fewer, shut[..late], fish)
    }
  }
}

// The fish can do without neither of these two weeks, so they need no others.
proof fn pair_will_do(
  plain: Floodplain,
  channel: Id,
  before: [Week],
  early: Int,
  last: Week,
  most: Hectares,
  fish: Fish,
) {
  require 0 <= early < before.size and useful_with(plain, channel, before, fish) < most
  require useful_with(plain, channel, before[..early] + [last], fish)
    < most
    <= useful_with(plain, channel, before[..=early] + [last], fish)
  claim most <= useful_with(plain, channel, [before[early], last], fish)

  weeks = before[..=early] + [last]
  two_weeks_are_enough(plain, channel, weeks, before, fish)
  two_weeks_are_enough(plain, channel, weeks, before[..early] + [last], fish)
  two_weeks_are_enough(plain, channel, weeks, [before[early], last], fish)
}
