import ./fates { survey }
import ./floodplain { Channel }
import ./sketches { boal, canal, levels_with, sketch, sluice, weeks }

// Each stage of beel 1's brood, with the week in which it begins.
fn stages(channels: [Channel], fish: Fish = boal) -> List<(Int, Stage)> {
  plain = sketch([1, 1], channels, levels_with([(weeks(20, 45), 5), (weeks(25, 35), 8)]))
  fate = survey(plain, fish).fates[1]
  var all = List<(Int, Stage)>()
  for week in fish.spawning.first..=fish.last_week() {
    stage = stage_of(fish, 1, fate, week)
    if all.last()?.1 != stage { all.push((week, stage)) }
  }

  all
}

test "young wait at each gate on their way home" {
  expect stages([sluice(0, 2, 5, [weeks(22, 22), weeks(44, 44)]), canal(2, 1, 5)]) == [
    (20, :empty), (22, :spawning), (23, :growing), (30, :waiting(1)), (40, :waiting(2)),
    (44, :home),
  ]
}

test "young are stranded once their season to return is over" {
  expect stages([canal(0, 1, 8)])
    == [(20, :empty), (25, :spawning), (26, :growing), (33, :waiting(1)), (49, :stranded)]
}

test "young that grow too slowly for their season are stranded once they've grown" {
  expect stages([canal(0, 1, 5)], fish: Fish { ..boal, growing_weeks: 30 })
    == [(20, :spawning), (21, :growing), (50, :stranded)]
}

test "young whose season begins in the last week of their year wait until then" {
  expect stages([canal(0, 1, 8)], fish: Fish { ..boal, returning: weeks(19, 22) })
    == [(20, :empty), (25, :spawning), (26, :growing), (33, :waiting(1)), (71, :stranded)]
}
