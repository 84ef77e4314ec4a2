import ./floodplain { Channel }
import ./sketches { boal, canal, levels_with, sketch, sluice, weeks }

// The flood peaks at 8 m, and has fallen to 5 m when the young return.
const flood = levels_with([(weeks(20, 45), 5), (weeks(25, 35), 8)])

fn areas(channels: [Channel], fish: Fish = boal) -> (Hectares, Hectares, Hectares) {
  found = survey(sketch([100, 20.5], channels, flood), fish)
  (found.useful, found.stranded, found.unreached)
}

test "a wetland that's cut off before the young return strands them" {
  expect areas([canal(0, 1, 5), canal(0, 2, 8)]) == (100, 20.5, 0)
  expect areas([]) == (0, 0, 120.5)
}

test "a wetland is counted once, however many channels reach it" {
  expect areas([canal(0, 1, 5), canal(0, 1, 4), canal(0, 2, 5), canal(2, 1, 5)]) == (120.5, 0, 0)
}

test "the young may leave by another channel than their parents came by" {
  expect areas([canal(0, 1, 8), sluice(1, 0, 5, [weeks(45, 45)])]) == (100, 0, 20.5)
}

test "a way out counts only once the young have grown" {
  gate = sluice(0, 1, 5, [weeks(30, 30), weeks(40, 40)])
  expect areas([gate], fish: Fish { ..boal, growing_weeks: 10 }) == (100, 0, 20.5)
  expect areas([gate], fish: Fish { ..boal, growing_weeks: 11 }) == (0, 100, 20.5)
}

test "a way out that was open only before the fish came doesn't count" {
  early = Fish { ..boal, returning: weeks(20, 29), growing_weeks: 1 }
  expect areas([sluice(0, 1, 5, [weeks(30, 30)]), sluice(1, 2, 5, [weeks(20, 29)])], fish: early)
    == (0, 100, 20.5)
}

test "the young may return after New Year, but not after their year has ended" {
  late = Fish { ..boal, returning: weeks(50, 25) }
  expect areas([canal(0, 1, 8), sluice(0, 1, 0, [weeks(19, 19)])], fish: late) == (100, 0, 20.5)
  expect areas([canal(0, 1, 8)], fish: late) == (0, 100, 20.5)
  expect areas([canal(0, 1, 0)], fish: Fish { ..late, growing_weeks: 51 }) == (100, 0, 20.5)
  expect areas([canal(0, 1, 8)], fish: Fish { ..late, growing_weeks: 51 }) == (0, 100, 20.5)
}
