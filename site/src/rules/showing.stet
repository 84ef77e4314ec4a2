// The two floodplains that the page works from, and the proof that they tell the same story.
import ./calendar { Week }
import ./fates { Survey, can_be_reached, can_be_used, is_trap, survey }
import ./fish { Fish }
import ./floodplain { Floodplain, Id, Water, has_same_waters }
import ./likeness { are_alike, have_the_same_outcomes }
import ./proposals { Gain, Proposal, Work, carry_out, gain, is_after }
import ./years { Year, in_year }

part proofs/showing

// The map, the areas, the table of wetlands and the ideas are all about this floodplain.
pub fn as_shown(today: Floodplain, year: Year, ticked: [Proposal]) -> Floodplain {
  claim terminates
  claim never panics

  carry_out(in_year(today, year), ticked)
}

// Gains are measured against this. It has no labels, so that moving or renaming something doesn't
// make the page work out every gain again.
pub fn baseline_for(today: Floodplain, year: Year) -> Floodplain {
  claim terminates
  claim never panics

  in_year(today.unlabelled(), year)
}

// The gain is just the difference between two tables of wetlands.
pub spec fn is_the_difference(today: Floodplain, gained: Gain, was: Survey, now: Survey) -> Bool {
  gained.area == now.useful - was.useful
    and (every id: Id {
      gained.won.has(id)
        == (now.fates.get(id) is some(:useful(_, _))
          and was.fates.get(id) is not some(:useful(_, _)))
    })
    and (every id: Id {
      gained.traps.has(id)
        == (now.fates.get(id) is some(:stranded(_)) and was.fates.get(id) is some(:unreached))
    })
    and gained.trap_area == today.area_of(gained.traps)
}

// `all` asks for the same work as the other two together, in any order, whether or not it's ticked.
pub spec fn is_together(ticked: [Proposal], more: [Proposal], all: [Proposal]) -> Bool {
  every channel: Id, work: Work {
    asks_for(all, channel, work)
      == (asks_for(ticked, channel, work) or asks_for(more, channel, work))
  }
}

spec fn asks_for(proposals: [Proposal], channel: Id, work: Work) -> Bool {
  any proposal in proposals { proposal.channel == channel and proposal.work == work }
}

// Whatever gain the page promises for `more`, ticking those too changes the table by just that.
pub proof fn gains_match_the_table(
  today: Floodplain,
  year: Year,
  fish: Fish,
  ticked: [Proposal],
  more: [Proposal],
  all: [Proposal],
) {
  require is_together(ticked, more, all)

  spec was = survey(as_shown(today, year, ticked), fish)
  spec now = survey(as_shown(today, year, all), fish)
  spec baseline = baseline_for(today, year)

  // What a proposal gains alone, and what the ticked ones gain together.
  claim if ticked.is_empty() {
    is_the_difference(today, gain(baseline, more, fish), was, now)
  }

  // What a proposal gains with the others ticked.
  claim is_the_difference(today, gain(carry_out(baseline, ticked), more, fish), was, now)

  // What an idea gains.
  claim is_the_difference(today, gain(as_shown(today, year, ticked), more, fish), was, now)

  plain = in_year(today, year)
  one_after_another(plain, [], baseline, ticked, carry_out(baseline, ticked), ticked)
  if ticked.is_empty() {
    is_measured_truly(today, year, fish, ticked, more, all, baseline)
  }

  is_measured_truly(today, year, fish, ticked, more, all, carry_out(baseline, ticked))
  is_measured_truly(today, year, fish, ticked, more, all, as_shown(today, year, ticked))
}
