// Searches for proposals: the least digging, or the fewest weeks of an open gate, that get the most
// out of one channel.
import ./calendar { Span, Week, running_from, spans_of, week_of_year, whole_year }
import ./fates { survey, total_useful }
import ./fish { Fish }
import ./floodplain { Floodplain, Hectares, Id, Level }
import ./proofs/digging { is_as_dug, useful_at }
import ./proofs/openings { is_as_surveyed, is_shut, more_weeks_gain_no_less, useful_with }
import ./proposals { Gain, Proposal, Work, carry_out, gain }

part proofs/ideas

pub data Idea { proposal: Proposal, gained: Gain }

// The weeks that some spans ask for, each once.
spec fn weeks_in(spans: [Span]) -> [Week] {
  claim every week: Week { result.has(week) == spans.any(span => span.has(week)) }
  claim result.all_distinct(week => week)

  prove every week: Week { range_list(1, 53)[week - 1] == week }

  range_list(1, 53).filter(week => spans.any(span => span.has(week)))
}

// What it finds is measured as any other proposal is.
pub fn ideas_for(plain: Floodplain, channel: Id, fish: Fish) -> List<Idea> {
  require plain.channels.has(channel)
  claim terminates
  claim never panics

  claim every idea in result {
    idea.proposal.channel == channel and idea.gained == gain(plain, [idea.proposal], fish)
  }

  // Every idea gains something. A channel has one for digging if any level would gain something, no
  // level gains more than the idea's, and any less digging gains less.
  claim every idea in result { idea.gained.area > 0 }
  claim every level: Level {
    if gain(plain, [Proposal { channel, work: :dig(level) }], fish) returns other {
      (other.area == 0 or result.any(idea => idea.proposal.work is :dig(_)))
        and (every idea in result {
          if idea.proposal.work is :dig(depth) {
            other.area <= idea.gained.area and (level <= depth or other.area < idea.gained.area)
          }
        })
    }
  }

  // A gate has an idea just if opening it would gain something, and the idea gains all of that.
  claim if gain(plain, [Proposal { channel, work: :open_gate([whole_year]) }], fish) returns most {
    result.any(idea => idea.proposal.work is :open_gate(_)) == (most.area > 0)
      and result.all(idea => idea.proposal.work is :dig(_) or idea.gained.area == most.area)
  }

  // Nobody is sent to ask for more weeks than the fish need, and that's never more than two.
  claim every idea in result {
    if idea.proposal.work is :open_gate(weeks) { weeks_in(weeks).size <= 2 }
  }

  claim every idea in result {
    every fewer: List<Span> {
      if idea.proposal.work is :open_gate(weeks)
          and weeks_in(fewer).size < weeks_in(weeks).size
          and gain(plain, [Proposal { channel, work: :open_gate(fewer) }], fish) returns less {
        less.area < idea.gained.area
      }
    }
  }

  var ideas = List<Idea>()
  proof digging_gains_the_added_area(plain, channel, fish)
  if least_digging(plain, channel, fish) is some(level) {
    ideas.push(idea_of(plain, channel, :dig(level), fish))
  }

  needed = fewest_weeks(plain, channel, fish)
  proof opening_gains_the_added_area(plain, channel, fish)
  proof spans_serve_as_weeks(plain, channel, needed, fish)
  if not needed.is_empty() { ideas.push(idea_of(plain, channel, opening(needed), fish)) }
  ideas
}

fn idea_of(plain: Floodplain, channel: Id, work: Work, fish: Fish) -> Idea {
  proposal = Proposal { channel, work }
  Idea { proposal, gained: gain(plain, [proposal], fish) }
}

fn useful_if_dug(plain: Floodplain, channel: Id, level: Level, fish: Fish) -> Hectares {
  proved require plain.channels.has(channel)
  claim result == useful_at(plain, channel, level, fish)

  dug = carry_out(plain, [Proposal { channel, work: :dig(level) }])
  proof is_as_dug(plain, channel, level, dug, fish)
  survey(dug, fish).useful
}

// Only the levels that the river takes can make a difference. Digging deeper never loses area, so a
// binary search finds the highest of them that gains as much as the lowest. It's written out for
// the same reason as the one in `last_needed`.
fn least_digging(plain: Floodplain, channel: Id, fish: Fish) -> Level? {
  proved require plain.channels.has(channel)
  claim every level: Level {
    if result is some(depth) {
      useful_at(plain, channel, level, fish) <= useful_at(plain, channel, depth, fish)
        and (level <= depth
          or useful_at(plain, channel, level, fish) < useful_at(plain, channel, depth, fish))
    } else {
      useful_at(plain, channel, level, fish) == total_useful(plain, fish)
    }
  }

  claim if result is some(depth) {
    useful_at(plain, channel, depth, fish) > total_useful(plain, fish)
  }

  levels = plain.levels.filter(level => level < plain.channels[channel].passable_at).sorted()
  proof only_these_levels_matter(plain, channel, levels, fish)
  most = useful_if_dug(plain, channel, try levels.first(), fish)
  if most == survey(plain, fish).useful { return none }

  var enough = 0, too_high = levels.size
  while too_high - enough > 1 {
    invariant 0 <= enough < too_high <= levels.size
    invariant useful_at(plain, channel, levels[enough], fish) == most
    invariant too_high == levels.size or useful_at(plain, channel, levels[too_high], fish) < most

    middle = (enough + too_high) / 2
    if useful_if_dug(plain, channel, levels[middle], fish) == most {
      enough = middle
    } else {
      too_high = middle
    }
  }

  levels[enough]
}

// Two weeks are always enough: one to let the adults in, and one to let the young out. So this
// looks for the soonest week that will do alone, and failing that, for the soonest pair. It's empty
// if the gate has nothing to gain.
fn fewest_weeks(plain: Floodplain, channel: Id, fish: Fish) -> List<Week> {
  proved require plain.channels.has(channel)
  claim result.size <= 2
  claim every other: List<Week> {
    useful_with(plain, channel, other, fish) <= useful_with(plain, channel, result, fish)
  }

  claim every fewer: List<Week> {
    if fewer.size < result.size {
      useful_with(plain, channel, fewer, fish) < useful_with(plain, channel, result, fish)
    }
  }

  shut = shut_weeks(plain, channel, fish)
  if shut.is_empty() { return [] }
  most = useful_if_open(plain, channel, shut, fish)
  if most == useful_if_open(plain, channel, [], fish) { return [] }

  // The weeks in `before` aren't enough even together, so no choice can end sooner than `last`.
  late = last_needed(plain, channel, shut, [], most, fish)
  (before, last) = (shut[..late], shut[late])
  for week in shut[late..] {
    if useful_if_open(plain, channel, [week], fish) == most { return [week] }
  }

  proof no_one_week_will_do(plain, channel, shut, late, most, fish)
  early = last_needed(plain, channel, before, [last], most, fish)
  proof pair_will_do(plain, channel, before, early, last, most, fish)
  [before[early], last]
}

// The weeks in which only the gate stops the fish, in order from the start of the spawning season.
fn shut_weeks(plain: Floodplain, channel: Id, fish: Fish) -> List<Week> {
  proved require plain.channels.has(channel)
  claim every week: Week { result.has(week) == is_shut(plain, channel, week) }
  claim every other: List<Week> {
    useful_with(plain, channel, other, fish) <= useful_with(plain, channel, result, fish)
  } by {
    more_weeks_gain_no_less(plain, channel, other, result, fish)
  }

  year = List.filled_by(52, i => week_of_year(fish.spawning.first + i))
  prove every week: Week {
    year[running_from(fish.spawning.first, week) - fish.spawning.first] == week
  }

  year.filter(week => plain.channels[channel].passage(plain.levels, week) == :gate_shut)
}

// The first position at which the weeks so far, and those that are `given`, reach this area. It's a
// binary search, written out because a proof can't tell that partition_point's surveys return.
fn last_needed(
  plain: Floodplain,
  channel: Id,
  weeks: [Week],
  given: [Week],
  area: Hectares,
  fish: Fish,
) -> Int {
  proved require plain.channels.has(channel)
  proved require useful_with(plain, channel, given, fish)
    < area
    <= useful_with(plain, channel, weeks + given, fish)
  claim 0 <= result < weeks.size
  claim useful_with(plain, channel, weeks[..result] + given, fish)
    < area
    <= useful_with(plain, channel, weeks[..=result] + given, fish)

  var too_few = 0, enough = weeks.size
  while enough - too_few > 1 {
    invariant useful_with(plain, channel, weeks[..too_few] + given, fish)
      < area
      <= useful_with(plain, channel, weeks[..enough] + given, fish)

    middle = (too_few + enough) / 2
    if useful_if_open(plain, channel, weeks[..middle] + given, fish) < area {
      too_few = middle
    } else {
      enough = middle
    }
  }

  too_few
}

fn useful_if_open(plain: Floodplain, channel: Id, weeks: [Week], fish: Fish) -> Hectares {
  proved require plain.channels.has(channel)
  claim result == useful_with(plain, channel, weeks, fish)

  opened = carry_out(plain, [Proposal { channel, work: opening(weeks) }])
  proof is_as_surveyed(plain, channel, weeks, opened, fish)
  survey(opened, fish).useful
}

fn opening(weeks: [Week]) -> Work { :open_gate(spans_of(weeks)) }
