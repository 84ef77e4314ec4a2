// Searches for proposals: the least digging, or the fewest weeks of an open gate, that get the most
// out of one channel.
import ./calendar { Span, Week, spans_where, week_of_year, whole_year }
import ./fates { survey }
import ./fish { Fish }
import ./floodplain { Floodplain, Hectares, Id }
import ./proposals { Gain, Proposal, Work, carry_out, gain }

pub data Idea { proposal: Proposal, gained: Gain }

// What the page would show as the gain of a proposal to open the gate in these weeks.
spec fn gain_of_opening(plain: Floodplain, channel: Id, weeks: List<Span>, fish: Fish) -> Hectares {
  gain(plain, [Proposal { channel, work: :open_gate(weeks) }], fish).area
}

spec fn week_count(weeks: [Span]) -> Int {
  range_list(1, 53).count(week => weeks.any(span => span.has(week)))
}

// The search for digging isn't proved. What it finds is measured as any other proposal is.
pub fn ideas_for(plain: Floodplain, channel: Id, fish: Fish) -> List<Idea> {
  // A gate has an idea just if opening it would gain something, and the idea gains all of that.
  spec most = gain_of_opening(plain, channel, [whole_year], fish)
  claim result.any(idea => idea.proposal.work is :open_gate(_)) == (most > 0)
  claim every idea in result {
    if idea.proposal.work is :open_gate(weeks) {
      idea.proposal.channel == channel
        and idea.gained.area == most
        and gain_of_opening(plain, channel, weeks, fish) == most
    }
  }

  // Nobody is sent to ask for more weeks than the fish need.
  claim every idea in result {
    every fewer: List<Span> {
      if idea.proposal.work is :open_gate(weeks) and week_count(fewer) < week_count(weeks) {
        gain_of_opening(plain, channel, fewer, fish) < most
      }
    }
  }

  var ideas = List<Idea>()
  for found in [least_digging(plain, channel, fish), fewest_weeks(plain, channel, fish)] {
    proposal = Proposal { channel, work: found else continue }
    ideas.push(Idea { proposal, gained: gain(plain, [proposal], fish) })
  }

  ideas
}

fn useful_after(plain: Floodplain, channel: Id, work: Work, fish: Fish) -> Hectares {
  survey(carry_out(plain, [Proposal { channel, work }]), fish).useful
}

// Only the levels that the river takes can make a difference. Digging deeper never loses area, so a
// binary search finds the highest of them that gains as much as the lowest.
fn least_digging(plain: Floodplain, channel: Id, fish: Fish) -> Work? {
  levels = plain.levels.filter(level => level < plain.channels[channel].passable_at).sorted()
  most = useful_after(plain, channel, :dig(try levels.first()), fish)
  if most == survey(plain, fish).useful { return none }

  enough = levels.partition_point(level => useful_after(plain, channel, :dig(level), fish) == most)
  :dig(levels[enough - 1])
}

// Two weeks are always enough: one to let the adults in, and one to let the young out. So this
// looks for the soonest week that will do alone, and failing that, for the soonest pair.
fn fewest_weeks(plain: Floodplain, channel: Id, fish: Fish) -> Work? {
  year = List.filled_by(52, i => week_of_year(fish.spawning.first + i))
  shut = year.filter(week => plain.channels[channel].passage(plain.levels, week) == :gate_shut)
  if shut.is_empty() { return none }
  most = useful_after(plain, channel, opening(shut), fish)
  if most == survey(plain, fish).useful { return none }

  // The weeks before `late` aren't enough even together, so no choice can end sooner than it.
  late =
    shut.size.partition_point(i => useful_after(plain, channel, opening(shut[..=i]), fish) < most)
  choices = shut[late..].map(week => opening([week]))
    + shut[..late].map(week => opening([week, shut[late]]))
  choices.first_where(work => useful_after(plain, channel, work, fish) == most)
    else panic("two weeks are always enough")
}

fn opening(weeks: [Week]) -> Work { :open_gate(spans_where(week => weeks.has(week))) }
