// Small floodplains for the tests of the rules.
import ./calendar { Span, Week }
import ./example { example_plan }
import ./fish { Fish }
import ./floodplain { Area, Channel, Floodplain, Id, Level, Levels, Point, Water }
import ./plan { Plan }
import ./proposals { Proposal, Taka }

pub fn weeks(first: Week, last: Week) -> Span { Span { first, last } }

// The river stands at 1 m, apart from the spans that are given.
pub fn levels_with(floods: [(Span, Level)]) -> Levels {
  List.filled_by(52, i => floods.last_where(((span, _)) => span.has(i + 1))?.1 else 1)
}

pub fn canal(from: Id, to: Id, passable_at: Level) -> Channel {
  Channel { name: "Canal {from}-{to}", from, to, passable_at }
}

pub fn sluice(from: Id, to: Id, passable_at: Level, open: List<Span>) -> Channel {
  Channel { ..canal(from, to, passable_at), gate: :working(open) }
}

// The river's id is 0, the wetlands' ids count from 1, and the channels' ids count from 100.
pub fn sketch(areas: [Area], channels: [Channel], levels: Levels) -> Floodplain {
  at = Point { x: 0, y: 0 }
  var plain = Floodplain { waters: Map(), channels: Map(), levels }
  plain.waters[0] = Water { name: "River", kind: :river(:north_south), at }
  for i, area in areas {
    plain.waters[i + 1] = Water { name: "Beel {i + 1}", kind: :wetland(area), at }
  }

  for i, channel in channels { plain.channels[100 + i] = channel }
  plain
}

pub const boal = Fish {
  name: "Boal",
  spawning: weeks(20, 30),
  growing_weeks: 8,
  returning: weeks(40, 48),
}

// The costs are those of Mora, Bazar, Bhanga and Dakkhin Khals, whose proposals have ids 1 to 4.
pub fn costed_example(
  budget: Taka? = 300_000,
  costs: [Taka?] = [400_000, 20_000, 250_000, 15_000],
) -> Plan {
  var plan = example_plan()
  for i, cost in costs {
    plan.put_proposal(i + 1, Proposal { ..plan.proposals[i + 1], cost })
  }

  plan.set_budget(budget)
  plan
}

pub fn promising(ids: [Id], take plan: Plan) -> Plan {
  for id in ids {
    plan.put_proposal(id, Proposal { ..plan.proposals[id], is_promised: true })
  }

  plan
}
