import ./sketches { canal, levels_with, sketch, sluice, weeks }

const flood = levels_with([(weeks(20, 30), 5)])

fn first_weeks(channels: [Channel], season: Span = weeks(10, 40)) -> List<Int?> {
  trip = Trip { starts: [0], first: season.first, last: season.first + 51, season }
  found = arrivals(sketch([1, 1], channels, flood), trip)
  [1, 2].map(place => found.get(place)?.week)
}

test "a channel is passable at its level, and not a centimetre below" {
  expect first_weeks([canal(0, 1, 5), canal(0, 2, 5.01)]) == [20, none]
}

test "a gate has to be open in a week when the water is deep enough" {
  expect first_weeks([sluice(0, 1, 5, [weeks(10, 19)]), sluice(0, 2, 5, [weeks(30, 35)])])
    == [none, 30]
  expect first_weeks([sluice(0, 1, 0, [])]) == [none, none]
}

test "fish cross several channels in a week, whichever way they were drawn" {
  expect first_weeks([canal(2, 1, 5), canal(1, 0, 5)]) == [20, 20]
}

test "fish wait for a later gate, but can't use one that has shut again" {
  first = sluice(0, 1, 0, [weeks(15, 15)])
  expect first_weeks([first, sluice(1, 2, 0, [weeks(18, 18)])]) == [15, 18]
  expect first_weeks([first, sluice(1, 2, 0, [weeks(14, 14)])]) == [15, none]
}

test "fish move only in season, which may run over New Year" {
  expect first_weeks([canal(0, 1, 5)], season: weeks(10, 19)) == [none, none]
  expect first_weeks([sluice(0, 1, 0, [weeks(2, 9)])], season: weeks(50, 3)) == [54, none]
}
