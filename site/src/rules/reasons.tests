import ./calendar { Span }
import ./fates { survey }
import ./sketches { boal, canal, levels_with, sketch, sluice, weeks }

fn reason(channels: [Channel], fish: Fish = boal) -> Text {
  plain = sketch([1, 1], channels, levels_with([(weeks(20, 45), 5), (weeks(25, 35), 8)]))
  explain(plain, fish, survey(plain, fish), 1)
}

expect reason([]) == "No channels lead here from a river."

expect reason([canal(0, 2, 5), canal(2, 1, 5)])
  == "In by Canal 0-2 and Canal 2-1. Home by Canal 2-1 and Canal 0-2."

expect reason([sluice(0, 1, 9, [])])
  == "Canal 0-1 needs 9.0 m, but the river is 8.0 m at most when the adults would come. Its gate is shut, too."

expect reason([sluice(0, 1, 8, [weeks(20, 24)])])
  == "The gate on Canal 0-1 is open only at low water when the adults would come."

expect reason([canal(0, 1, 0)], fish: Fish { ..boal, growing_weeks: 29 })
  == "Once grown, the young have no week to return in before the next spawning run."

test "a channel that leads away from the river isn't blamed for a stranding" {
  expect reason([canal(0, 1, 8), canal(1, 2, 9)])
    == "Canal 0-1 needs 8.0 m, but the river is 5.0 m at most when the young would leave."
}

test "the young are home in the first river that they come to" {
  var plain = sketch([1, 1], [canal(0, 2, 5), canal(2, 1, 5)], levels_with([(weeks(20, 45), 5)]))
  plain.waters[2].kind = :river(:east_west)
  expect explain(plain, boal, survey(plain, boal), 1) == "In by Canal 2-1. Home by Canal 2-1."
}

test "every fate has a reason" (first: Span, second: Span, third: Span, fish: Fish) {
  channels = [sluice(0, 2, 1, [first]), sluice(2, 1, 5, [second]), sluice(1, 0, 8, [third])]
  expect not reason(channels, fish: fish).is_empty()
}

// They're grown in week 8, and the canal is open when their season comes in week 21.
test "young that wait for the next flood aren't said to have missed their season" {
  fish = Fish { ..boal, growing_weeks: 40, returning: weeks(21, 30) }
  expect reason([canal(0, 1, 0)], fish: fish).contains("before the next spawning run")
}

test "where no channel ever stops them, stranded young are told of the limit that does" (
  fish: Fish,
) {
  weeks_left = List.filled_by(52 - fish.growing_weeks, i => fish.growing_weeks + i)
  has_a_chance =
    weeks_left.any(after => fish.returning.has((fish.spawning.first + after - 1) % 52 + 1))
  expect reason([canal(0, 1, 0)], fish: fish).contains("before the next spawning run")
    == not has_a_chance
}
