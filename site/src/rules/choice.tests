// The best choice and the next budget, mostly for the example with a cost for each proposal. The
// answers were worked out by hand.
import ./example { fresh_plan, monsoon_fish }
import ./floodplain { Area, Kind, Point, Water }
import ./question { Obstacle, question_for }
import ./sketches { canal, costed_example, promising, weeks }

// The ids of the example's proposals.
const mora = 1
const bazar = 2
const bhanga = 3
const dakkhin = 4

fn for_boal(plan: Plan) -> Choice { choose(question_for(plan, plan.fish[1], :typical)) }

fn for_tengra(plan: Plan) -> Choice { choose(question_for(plan, plan.fish[2], :typical)) }

fn without_traps(take plan: Plan) -> Plan {
  plan.forbid_traps(true)
  plan
}

fn set(ids: [Id], cost: Int, area: Hectares) -> Weighed { Weighed { ids, cost, area } }

const all_but_mora = set([bazar, bhanga, dakkhin], 285_000, 395)

test "the choice gains the most within the budget, and says what more money would gain" {
  expect for_boal(costed_example())
    == Choice { best: all_but_mora, next: set([mora, bazar, dakkhin], 435_000, 465) }
}

test "the budget decides to the taka, and proposals may pay off only together" {
  expect for_boal(costed_example(270_000)).best == set([bazar, bhanga], 270_000, 300)
  expect for_boal(costed_example(269_999)).best == set([bazar, dakkhin], 35_000, 255)
  expect for_boal(costed_example(14_999))
    == Choice { best: set([], 0, 0), next: set([dakkhin], 15_000, 95) }
}

test "with the box on, a set is judged whole" {
  expect for_boal(without_traps(costed_example(269_999)))
    == Choice { best: set([dakkhin], 15_000, 95), next: set([bazar, bhanga], 270_000, 300) }
  expect for_boal(without_traps(costed_example(450_000)))
    == Choice { best: all_but_mora, next: set([mora, bazar, bhanga], 670_000, 510) }
  expect for_boal(costed_example(450_000)).best == set([mora, bazar, dakkhin], 435_000, 465)
}

test "the box protects the fish that aren't on show" {
  var plan = costed_example()
  plan.put_fish(3, Fish { ..plan.fish[3], returning: weeks(49, 52) })
  expect for_boal(plan).best == all_but_mora
  expect for_boal(without_traps(plan)) == Choice { best: set([dakkhin], 15_000, 95), next: none }
}

test "a tie goes to the cheaper set, and then to the earlier proposal" {
  var plan = costed_example()
  plan.put_proposal(5, Proposal { channel: 7, work: :dig(5), cost: 250_000 })
  expect for_boal(plan).best == all_but_mora
  plan.put_proposal(5, Proposal { channel: 7, work: :dig(5), cost: 249_999 })
  expect for_boal(plan).best == set([bazar, dakkhin, 5], 284_999, 395)
}

test "free proposals are chosen only if they add something" {
  plan = costed_example(0, [0, 0, 0, 0])
  expect choose(question_for(plan, plan.fish[2], :typical)).best == set([bhanga, dakkhin], 0, 235)
}

test "a proposal with no cost is left out" {
  expect for_boal(costed_example(costs: [400_000, 20_000, none, 15_000]))
    == Choice { best: set([bazar, dakkhin], 35_000, 255), next: set([mora, dakkhin], 415_000, 305) }
}

test "the search needs a budget, and at most 12 proposals with a cost" {
  expect for_boal(costed_example(none)) fails Obstacle.no_budget

  var plan = costed_example()
  for id in 5..=13 {
    plan.put_proposal(id, Proposal { channel: 1, work: :dig(3), cost: 1 })
  }

  expect for_boal(plan) fails Obstacle.too_many(13)
}

test "the next budget may be more than can be entered" {
  most = 1_000_000_000
  expect for_boal(costed_example(most, [most, most, most, most]))
    == Choice { best: set([mora], most, 210), next: set([mora, bazar], 2 * most, 370) }
}

test "a promised proposal is kept, and the rest of the money gains what it can" {
  expect for_boal(costed_example(420_000)).best == all_but_mora
  expect for_boal(promising([mora], costed_example(420_000))) == Choice {
    best: set([mora, bazar], 420_000, 370),
    next: set([mora, bazar, dakkhin], 435_000, 465),
  }

  expect for_boal(promising([mora], without_traps(costed_example(450_000)))) == Choice {
    best: set([mora, dakkhin], 415_000, 305),
    next: set([mora, bazar, bhanga], 670_000, 510),
  }
}

test "a promised proposal stays in though it gains nothing" {
  expect for_boal(promising([bhanga], costed_example(250_000)))
    == Choice { best: set([bhanga], 250_000, 0), next: set([bhanga, dakkhin], 265_000, 95) }
  expect for_boal(promising([bhanga], costed_example(265_000))) == Choice {
    best: set([bhanga, dakkhin], 265_000, 95),
    next: set([bazar, bhanga], 270_000, 300),
  }

  expect for_tengra(costed_example()).best == set([bhanga, dakkhin], 265_000, 235)
  expect for_tengra(promising([bazar], costed_example()))
    == Choice { best: set([bazar, bhanga, dakkhin], 285_000, 235), next: none }
}

test "every promise is kept" {
  expect for_boal(promising([mora, dakkhin], costed_example(670_000))) == Choice {
    best: set([mora, bazar, dakkhin], 435_000, 465),
    next: set([mora, bazar, bhanga, dakkhin], 685_000, 605),
  }

  expect for_boal(promising([mora], costed_example(670_000))).best
    == set([mora, bazar, bhanga], 670_000, 510)
}

test "promised work isn't paid for again under another proposal" {
  var plan = costed_example()
  plan.put_proposal(5, Proposal { channel: 7, work: :dig(5), cost: 260_000, is_promised: true })
  expect for_boal(plan).best == set([bazar, dakkhin, 5], 295_000, 395)
}

test "a promised proposal needs a cost, which may be 0" {
  plan = promising([bhanga], costed_example(costs: [400_000, 20_000, none, 15_000]))
  expect for_boal(plan) fails Obstacle.promised_without_cost([Proposal { channel: 7, .. }])
  expect for_boal(promising([bhanga], costed_example(costs: [400_000, 20_000, 0, 15_000]))).best
    == set([bazar, bhanga, dakkhin], 35_000, 395)
}

test "promised proposals count toward the limit" {
  var plan = costed_example()
  for id in 5..=13 {
    plan.put_proposal(id, Proposal { channel: 1, work: :dig(3), cost: 1, is_promised: true })
  }

  expect for_boal(plan) fails Obstacle.too_many(13)
}

test "there's no choice if the promises cost more than the budget" {
  alone = set([mora], 400_000, 210)
  expect for_boal(promising([mora], costed_example(399_999))) == Choice { best: none, next: alone }
  expect for_boal(promising([mora], costed_example(400_000))).best == alone
  expect for_boal(promising([bhanga], costed_example(0)))
    == Choice { best: none, next: set([bhanga], 250_000, 0) }
}

test "with the box on, a promise that strands young is kept only with work that frees them" {
  both = set([bazar, bhanga], 270_000, 300)
  expect for_boal(promising([bazar], without_traps(costed_example(269_999))))
    == Choice { best: none, next: both }
  expect for_boal(promising([bazar], without_traps(costed_example(270_000)))).best == both
  no_way_out = costed_example(costs: [400_000, 20_000, none, 15_000])
  expect for_boal(promising([bazar], without_traps(no_way_out)))
    == Choice { best: none, next: none }
}

// Each proposal wins a hectare a taka, and costs twice the one before, so only one set spends it
// all.
test "the one best of 4,096 sets is found, with 20 wetlands and 3 fish" {
  set_time_limit(120s)
  var plan = without_traps(fresh_plan())
  for id in 2..=3 { plan.put_fish(id, monsoon_fish("Fish {id}")) }
  for i in 0..20 {
    kind = Kind.wetland(Area.units(100 << i))
    plan.put_water(i + 2, Water { name: "Beel", kind, at: Point { x: 0, y: 0 } })
    plan.put_channel(i, canal(1, i + 2, if i < 12 { 9 } else { 5 }))
    if i < 12 {
      plan.put_proposal(i, Proposal { channel: i, work: :dig(5), cost: 1 << i })
    }
  }

  plan.set_budget(1 + 4 + 512 + 2048)
  expect for_boal(plan)
    == Choice { best: set([0, 2, 9, 11], 2565, 2565), next: set([1, 2, 9, 11], 2566, 2566) }
}
