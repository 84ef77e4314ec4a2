// Floodplains that are drawn from a seed, with several rivers, junctions, loops and dead ends.
import random
import ../calendar { Week }
import ../fish { Fish }
import ../floodplain { Area, Channel, Floodplain, Id, Kind, Level, Levels, Point, Water }
import ../plan { Plan }
import ../proposals { Proposal, Taka, Work }
import ../sketches { canal, levels_with, promising, sketch, sluice, weeks }

// No channel is passable outside the weeks of flood, unless it's dug out.
pub data Drawn { plain: Floodplain, floods: List<Week>, fish: Fish }

// The levels are centimetres apart, so that a test can try every one.
pub fn above_low_water(centimetres: Int) -> Level { Level.units(100 + centimetres) }

pub fn draw_floodplain(seed: u64, flood_count: Int = 7) -> Drawn {
  var rng = random.new(seed)
  year = draw_floods(edit rng, flood_count, widest_gap: 52 / flood_count, heights: 9)
  waters = draw_waters(edit rng)
  channels = draw_channels(edit rng, waters.keys(), year.floods)
  plain = Floodplain { waters, channels, levels: year.levels }
  Drawn { plain, floods: year.floods, fish: draw_fish(edit rng, year) }
}

// Three wetlands that are all joined to one river, with only two heights of water. So it's often a
// gate that stops the fish, and nothing else.
pub fn draw_small_floodplain(seed: u64) -> Drawn {
  var rng = random.new(seed), channels = List<Channel>()
  year = draw_floods(edit rng, 7, widest_gap: 8, heights: 2)
  for wetland in [1, 2, 3, 1 + rng.below(3)] {
    nearer = rng.below(wetland)
    channels.push(draw_channel(edit rng, nearer, wetland, year.floods, heights: 2))
  }

  plain = sketch([1, 2, 4], channels, year.levels)
  Drawn { plain, floods: year.floods, fish: draw_fish(edit rng, year) }
}

// The weeks of flood are `gap` weeks apart.
data FloodYear { floods: List<Week>, gap: Int, levels: Levels }

fn draw_floods(edit rng: random.Rng, count: Int, widest_gap: Int, heights: Int) -> FloodYear {
  (start, gap) = (rng.below(52), 1 + rng.below(widest_gap))
  floods: List<Week> = List.filled_by(count, i => (start + i * gap) % 52 + 1)
  levels = levels_with(floods.map(week => (weeks(week, week), draw_level(edit rng, heights))))
  FloodYear { floods, gap, levels }
}

fn draw_level(edit rng: random.Rng, heights: Int) -> Level {
  above_low_water(1 + rng.below(heights))
}

// The seasons begin and end among the floods. Weeks that are drawn from the whole year seldom leave
// a gate anything to gain.
fn draw_fish(edit rng: random.Rng, year: FloodYear) -> Fish {
  (floods, count) = (year.floods, year.floods.size)
  Fish {
    name: "Fish",
    spawning: weeks(floods[0], floods[rng.below(count)]),
    growing_weeks: year.gap * (1 + rng.below(3)),
    returning: weeks(floods[rng.below(count)], floods[count - 1 - rng.below(3)]),
  }
}

// No two choices of wetlands have the same area, and neither kinds nor ids come in any order.
fn draw_waters(edit rng: random.Rng) -> Map<Id, Water> {
  var kinds = List.filled(1 + rng.below(3), Kind.river(:east_west))
  kinds.append(List.filled(rng.below(3), Kind.junction))
  for i in 0..3 + rng.below(4) { kinds.push(:wetland(Area.units(125 << i))) }
  var ids = List.filled_by(20, i => i)
  rng.shuffle(edit kinds)
  rng.shuffle(edit ids)

  var waters = Map<Id, Water>()
  for i, kind in kinds {
    waters[ids[i]] = Water { name: "Water {ids[i]}", kind, at: Point { x: 80 * i, y: 50 * i } }
  }

  waters
}

fn draw_channels(edit rng: random.Rng, places: [Id], floods: [Week]) -> Map<Id, Channel> {
  var channels = Map<Id, Channel>()
  for id in reverse 0..places.size + rng.below(4) {
    near = rng.below(places.size)
    far = (near + 1 + rng.below(places.size - 1)) % places.size
    channel = draw_channel(edit rng, places[near], places[far], floods, heights: 10)
    channels[id] = Channel { ..channel, name: "Khal {id}" }
  }

  channels
}

fn draw_channel(edit rng: random.Rng, from: Id, to: Id, floods: [Week], heights: Int) -> Channel {
  level = draw_level(edit rng, heights)
  usual = floods.filter(_ => rng.below(4) == 0).map(week => weeks(week, week))
  if rng.below(2) == 0 { canal(from, to, level) } else { sluice(from, to, level, usual) }
}

// Some of these do nothing, such as digging to a higher level, and some share a channel.
pub fn draw_proposals(seed: u64, drawn: Drawn) -> List<Proposal> {
  var rng = random.new(~seed), proposals = List<Proposal>()
  for _ in 0..2 + rng.below(4) {
    work: Work = if rng.below(2) == 0 {
      :dig(above_low_water(rng.below(7)))
    } else {
      :open_gate(drawn.floods.filter(_ => rng.below(2) == 0).map(week => weeks(week, week)))
    }

    channel = rng.below(drawn.plain.channels.size)
    proposals.push(Proposal { channel, work, is_ticked: rng.below(2) == 0 })
  }

  proposals
}

// The costs are so few that sets often tie, and the proposals' ids run against their order.
pub fn draw_costed_plan(seed: u64) -> Plan {
  drawn = draw_floodplain(seed)
  var rng = random.new(seed +% 1), plan = Plan("Drawn", drawn.plain.levels)
  for id, water in drawn.plain.waters { plan.put_water(id, water) }
  for id, channel in drawn.plain.channels { plan.put_channel(id, channel) }
  plan.put_fish(1, drawn.fish)
  plan.put_fish(2, Fish {
    ..drawn.fish,
    name: "Late",
    returning: weeks(drawn.floods[6], drawn.floods[6]),
  })

  var proposals = draw_proposals(seed, drawn) + draw_proposals(seed +% 1, drawn)
  proposals.truncate(6)
  for at, proposal in proposals {
    cost: Taka? = if rng.below(8) == 0 { none } else { rng.below(3) }
    plan.put_proposal(10 - at, Proposal { ..proposal, cost })
  }

  plan.set_budget(rng.below(4))
  plan.forbid_traps(rng.below(2) == 0)
  plan
}

// The same plan, with about a third of its costed proposals promised.
pub fn draw_promised_plan(seed: u64) -> Plan {
  var rng = random.new(seed +% 2)
  plan = draw_costed_plan(seed)
  costed = plan.proposals.keys().filter(id => plan.proposals[id].cost is not none)
  promising(costed.filter(_ => rng.below(3) == 0), plan)
}
