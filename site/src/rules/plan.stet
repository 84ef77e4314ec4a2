// Everything that the members have entered, and the ways to change it. This is what's saved.
import json { Json }
import ./fish { Fish }
import ./floodplain { Channel, Floodplain, Id, Levels, Name, Water }
import ./proposals { Proposal, Taka }

pub type Plan {
  pub readonly title: Name,
  pub readonly plain: Floodplain,
  pub readonly fish: Map<Id, Fish>,
  pub readonly proposals: Map<Id, Proposal>,
  pub readonly budget: Taka? = none,
  pub readonly forbids_traps: Bool = false,
}
  // Each channel joins two water bodies, and each proposal is about a channel that's there.
  claim every _, channel in @plain.channels { fits(channel, @plain.waters) }
  claim every _, proposal in @proposals { @plain.channels.has(proposal.channel) }

pub Plan is Json

fn fits(channel: Channel, waters: Map<Id, Water>) -> Bool {
  channel.from != channel.to and waters.has(channel.from) and waters.has(channel.to)
}

pub fn Plan.new(title: Name, levels: Levels) -> Plan {
  plain = Floodplain { waters: Map(), channels: Map(), levels }
  Plan { title, plain, fish: Map(), proposals: Map() }
}

pub fn unused_id<T>(items: Map<Id, T>) -> Id {
  claim not items.has(result)

  // A file may have any ids, even the largest.
  var id = (items.keys().max() else 0).checked_add(1) else 1
  while items.has(id) { id += 1 }
  id
}

pub fn Plan.set_title(edit self, title: Name) { @title = title }
pub fn Plan.set_levels(edit self, levels: Levels) { @plain.levels = levels }
pub fn Plan.set_budget(edit self, budget: Taka?) { @budget = budget }
pub fn Plan.forbid_traps(edit self, is_on: Bool) { @forbids_traps = is_on }

// Each `put` adds a thing, or replaces the one that has this id.
pub fn Plan.put_water(edit self, id: Id, water: Water) { @plain.waters[id] = water }
pub fn Plan.put_fish(edit self, id: Id, fish: Fish) { @fish[id] = fish }

// This does nothing unless the channel joins two water bodies of the plan.
pub fn Plan.put_channel(edit self, id: Id, channel: Channel) {
  spec joins_two = channel.from != channel.to
    and (old @plain).waters.has(channel.from)
    and (old @plain).waters.has(channel.to)
  claim if joins_two { @plain.channels.get(id) == channel } else { identical(self, old self) }
  claim every other: Id {
    other == id or @plain.channels.get(other) == (old @plain).channels.get(other)
  }

  if fits(channel, @plain.waters) { @plain.channels[id] = channel }
}

// This does nothing unless the proposal's channel is in the plan.
pub fn Plan.put_proposal(edit self, id: Id, proposal: Proposal) {
  claim if @plain.channels.has(proposal.channel) {
    @proposals.get(id) == proposal
  } else {
    identical(self, old self)
  }

  claim every other: Id {
    other == id or @proposals.get(other) == (old @proposals).get(other)
  }

  if @plain.channels.has(proposal.channel) { @proposals[id] = proposal }
}

// No proposal is lost or changed while its channel is still there.
spec fn keeps_its_proposals(before: Plan, after: Plan) -> Bool {
  every id, proposal in before.proposals {
    if after.plain.channels.has(proposal.channel) { after.proposals.get(id) == proposal }
  }
}

// Its channels go with it, and so do their proposals.
pub fn Plan.remove_water(edit self, id: Id) {
  claim every other: Id {
    @plain.waters.get(other) == if other == id { none } else { (old @plain).waters.get(other) }
  }

  claim every other, channel in (old @plain).channels {
    @plain.channels.get(other)
      == if channel.from == id or channel.to == id { none } else { some(channel) }
  }

  claim keeps_its_proposals(old self, self)

  @plain.channels.retain((_, channel) => not channel.touches(id))
  @plain.waters.retain((other, _) => other != id)
  @proposals.retain((_, proposal) => @plain.channels.has(proposal.channel))
}

pub fn Plan.remove_channel(edit self, id: Id) {
  claim identical(@plain.waters, (old @plain).waters)
  claim every other: Id {
    @plain.channels.get(other) == if other == id { none } else { (old @plain).channels.get(other) }
  }

  claim keeps_its_proposals(old self, self)

  @plain.channels.retain((other, _) => other != id)
  @proposals.retain((_, proposal) => proposal.channel != id)
}

pub fn Plan.remove_fish(edit self, id: Id) { @fish.retain((other, _) => other != id) }
pub fn Plan.remove_proposal(edit self, id: Id) { @proposals.retain((other, _) => other != id) }

// Just these proposals are ticked, and nothing but the ticks has changed.
pub spec fn has_just_these_ticked(before: Plan, ids: [Id], after: Plan) -> Bool {
  identical(after.plain, before.plain)
    and identical(after.fish, before.fish)
    and (after.title, after.budget, after.forbids_traps)
      == (before.title, before.budget, before.forbids_traps)
    and after.proposals.keys() == before.proposals.keys()
    and (every id, proposal in before.proposals {
      after.proposals.get(id) == Proposal { ..proposal, is_ticked: ids.has(id) }
    })
}

pub fn Plan.tick_only(edit self, ids: [Id]) {
  claim has_just_these_ticked(old self, ids, self)

  for id, edit proposal in @proposals { proposal.is_ticked = ids.has(id) }
}

pub fn Plan.ticked(self, except: Id? = none) -> List<Proposal> {
  claim every id, proposal in @proposals {
    if proposal.is_ticked and id != except { result.has(proposal) }
  }

  claim every proposal in result {
    proposal.is_ticked and (any id, other in @proposals { id != except and other == proposal })
  }

  @proposals.keys()
    .filter(id => id != except and @proposals[id].is_ticked)
    .map(id => @proposals[id])
}
