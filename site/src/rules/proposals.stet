// Proposals to dig out a channel or to open a gate, and what they gain.
import json { Json }
import ./calendar { Span, Week }
import ./fates { can_be_reached, can_be_used, survey, total_stranded, total_useful }
import ./fish { Fish }
import ./floodplain { Channel, Floodplain, Hectares, Id, Level, has_same_waters }
import ./routes { is_as_open }

part proofs/proposals

// Digging makes a channel passable at a lower river level. A gate's weeks are added to its usual
// ones.
pub type Work is Json = dig(to: Level) | open_gate(weeks: List<Span>)

pub type Taka = Int where 0 <= it <= 1_000_000_000, "Give whole taka from 0 to 1,000,000,000."

// The ticked proposals are the ones that are being tried together. One with no cost isn't free.
// A promised one is in every choice, whether or not it's ticked.
pub data Proposal is Json {
  channel: Id,
  work: Work,
  is_ticked: Bool = false,
  cost: Taka? = none,
  is_promised: Bool = false,
}

// The total of the costs that are known.
pub fn total_cost(proposals: [Proposal]) -> Int { proposals.sum(proposal => proposal.cost else 0) }

fn after_work(channel: Channel, work: Work) -> Channel {
  claim (result.from, result.to) == (channel.from, channel.to)

  match work {
    :dig(level) => Channel { ..channel, passable_at: min(level, channel.passable_at) }
    :open_gate(weeks) if channel.gate is :working(open) => Channel {
      ..channel,
      gate: :working(open + weeks),
    }
    :open_gate(_) => channel
  }
}

// The channel is deeper, and its gate is open for longer, just where a proposal asks for that.
spec fn is_just_as_asked(id: Id, before: Channel, proposals: [Proposal], after: Channel) -> Bool {
  (after.from, after.to) == (before.from, before.to)
    and (every level: Level {
      (after.passable_at <= level)
        == (before.passable_at <= level
          or (any proposal in proposals {
            proposal.channel == id and proposal.work is :dig(depth) and depth <= level
          }))
    })
    and (every week: Week {
      after.is_gate_open(week)
        == (before.is_gate_open(week)
          or (any proposal in proposals {
            proposal.channel == id
              and proposal.work is :open_gate(weeks)
              and weeks.any(span => span.has(week))
          }))
    })
}

// Labels aside, `after` is `plain` with just these proposals carried out.
pub spec fn is_after(plain: Floodplain, proposals: [Proposal], after: Floodplain) -> Bool {
  has_same_waters(plain, after)
    and after.levels == plain.levels
    and (every id: Id { after.channels.has(id) == plain.channels.has(id) })
    and (every id, channel in plain.channels {
      is_just_as_asked(id, channel, proposals, after.channels[id])
    })
}

// The floodplain as it would be after all of these proposals.
pub fn carry_out(plain: Floodplain, proposals: [Proposal]) -> Floodplain {
  claim is_after(plain, proposals, result) and identical(result.waters, plain.waters)
  claim is_as_open(plain, result)

  var after = plain
  for at, proposal in proposals {
    invariant every id: Id { after.channels.has(id) == plain.channels.has(id) }
    invariant every id, channel in plain.channels {
      is_just_as_asked(id, channel, proposals[..at], after.channels[id])
    }

    channel = after.channels.get(proposal.channel) else continue
    after.channels[proposal.channel] = after_work(channel, proposal.work)
  }

  after
}

// `won` has the wetlands that become useful, and `area` is theirs. `traps` has those that fish
// couldn't reach before, and whose young would now be stranded.
pub data Gain { won: List<Id>, area: Hectares, traps: List<Id>, trap_area: Hectares }

pub fn gain(plain: Floodplain, proposals: [Proposal], fish: Fish) -> Gain {
  claim terminates
  claim never panics
  spec after = carry_out(plain, proposals)
  claim every id, water in plain.waters {
    result.won.has(id)
      == (water.is_wetland() and can_be_used(after, fish, id) and not can_be_used(plain, fish, id))
  }

  claim every id, water in plain.waters {
    result.traps.has(id)
      == (water.is_wetland()
        and can_be_reached(after, fish, id)
        and not can_be_used(after, fish, id)
        and not can_be_reached(plain, fish, id))
  }

  // The page names each of these, and shows a figure just if there's one to name.
  claim every id in result.won + result.traps { plain.waters.has(id) }
  claim result.won.all_distinct(id => id) and result.traps.all_distinct(id => id)
  claim (result.area > 0) == not result.won.is_empty()
  claim (result.trap_area > 0) == not result.traps.is_empty()

  claim result.area == plain.waters.entry_list()
    .sum(entry => if result.won.has(entry.key) { entry.value.area() } else { 0 })
  claim result.trap_area == plain.waters.entry_list()
    .sum(entry => if result.traps.has(entry.key) { entry.value.area() } else { 0 })
  claim carry_out(plain, proposals) returns _
  claim result.area == total_useful(after, fish) - total_useful(plain, fish)

  // The warning never understates how much more wetland would strand its young.
  claim result.trap_area >= total_stranded(after, fish) - total_stranded(plain, fish)

  was = survey(plain, fish).fates
  now = survey(carry_out(plain, proposals), fish).fates
  won = now.keys().filter(id => now[id] is :useful(_, _) and was[id] is not :useful(_, _))
  traps = now.keys().filter(id => now[id] is :stranded(_) and was[id] is :unreached)
  prove now.keys().all_distinct(id => id)
  prove won.all_distinct(id => id)
  prove traps.all_distinct(id => id)
  prove every id: Id {
    if can_be_used(plain, fish, id) { can_be_used(after, fish, id) }
  } by {
    nothing_is_lost(plain, proposals, fish, id)
  }

  proof areas_add_up(plain.waters.entry_list(), plain, after, fish, won)
  proof traps_add_up(plain.waters.entry_list(), plain, after, fish, traps)
  prove if won.size > 0 {
    plain.waters.has(won[0]) and plain.waters[won[0]].is_wetland()
  }

  prove if traps.size > 0 {
    plain.waters.has(traps[0]) and plain.waters[traps[0]].is_wetland()
  }

  Gain { won, area: plain.area_of(won), traps, trap_area: plain.area_of(traps) }
}
