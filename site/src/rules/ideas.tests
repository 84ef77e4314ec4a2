import ./floodplain { Channel }
import ./sketches { boal, canal, levels_with, sketch, sluice, weeks }

fn works_for(channel: Channel) -> List<Work> {
  levels = levels_with([(weeks(20, 45), 3), (weeks(22, 41), 5), (weeks(25, 35), 8)])
  ideas_for(sketch([100], [channel], levels), 100, boal).map(idea => idea.proposal.work)
}

test "a silted canal is dug no deeper than the young need" {
  expect works_for(canal(0, 1, 9)) == [:dig(5)]
}

test "a gate that's always shut is opened once to let the adults in, and once to let the young out" {
  expect works_for(sluice(0, 1, 5, [])) == [:open_gate([weeks(22, 22), weeks(40, 40)])]
}

test "both are offered if either would do" {
  expect works_for(sluice(0, 1, 5, [weeks(20, 30), weeks(44, 44)]))
    == [:dig(3), :open_gate([weeks(40, 40)])]
}

test "nothing is offered for a channel that already works" {
  expect works_for(canal(0, 1, 5)) == []
}

test "of equally few weeks, the soonest are counted from the start of the spawning season" {
  fish = Fish { ..boal, spawning: weeks(50, 3), growing_weeks: 2, returning: weeks(52, 10) }
  levels = levels_with([(weeks(1, 52), 5)])
  cases: List<(Span, List<Span>)> = [
    (weeks(50, 50), [weeks(52, 52)]),
    (weeks(8, 8), [weeks(50, 50)]),
    (weeks(20, 20), [weeks(50, 50), weeks(52, 52)]),
  ]

  for (usual, offered) in cases {
    ideas = ideas_for(sketch([100], [sluice(0, 1, 5, [usual])], levels), 100, fish)
    expect ideas.map(idea => idea.proposal.work) == [:open_gate(offered)]
  }
}
