test "any 52 levels read back" (levels: [Level; 52]) {
  expect read_levels(levels.map(level => level.text()).join("\n")) == levels[..]
}

test "twelve levels are taken for the middles of the months" {
  levels = read_levels("1, 1, 1, 1, 1, 4; 7 1\t1 1 1 4.1")

  // Week 1's middle is 4 January, which is 20 of the 31 days from 15 December to 15 January.
  expect [levels[0], levels[9], levels[23], levels[24], levels[27]] == [2.1, 1, 3.9, 4.6, 6.7]
}

test "no week lies outside the months' levels" (monthly: [Level; 12]) {
  levels = read_levels(monthly.map(level => level.text()).join(" "))
  expect levels.all(
    level => monthly.any(each => each <= level) and monthly.any(each => each >= level)
  )
}

expect read_levels("৩.৫ ".repeat(52))[51] == 3.5
expect read_levels("3.14159 ".repeat(12))[0] == 3.14
expect read_levels("") fails Unreadable.wrong_count(0)
expect read_levels("1 ".repeat(53)) fails Unreadable.wrong_count(53)
expect read_levels("1 2 June 4") fails Unreadable.not_a_level("June")
expect read_levels("1 NaN") fails Unreadable.not_a_level("NaN")
expect read_levels("1 1e300") fails Unreadable.not_a_level("1e300")

type Separator = Int where 0 <= it < 7
const separators: List<Text> = [" ", "\t", "\n", "\r\n", ";", "; ", "\u{a0}"]

test "among any other levels, the first with a decimal comma is quoted" (
  before: List<Level>,
  first: Level,
  after: List<Level>,
  separator: Separator,
) {
  piece = first.text().replace(".", ",")
  pieces =
    before.map(level => level.text()) + [piece] + after.map(level => level.text().replace(".", ","))
  expect read_levels(pieces.join(separators[separator])) fails Unreadable.decimal_comma(piece)
}

test "any other comma separates two levels" (levels: [Level; 52], wholes: [i8; 12]) {
  pairs = levels.chunks(2).map(pair => "{pair[0]},{pair[1]}")
  expect read_levels(pairs.join(" ")) == levels[..]

  months = wholes.map(whole => "{whole / 2}")
  expect read_levels(months.join(each(",", ", ", " ,"))) == read_levels(months.join(" "))
}

expect read_levels("June -0,5") fails Unreadable.decimal_comma("-0,5")
expect read_levels("1 +২,৯") fails Unreadable.decimal_comma("+২,৯")

expect read_levels("2,90000000000000000001") fails Unreadable.decimal_comma(
  "2,90000000000000000001"
)

expect read_levels("2,9.5 2.5,9 2,,9") fails Unreadable.wrong_count(6)

test "a line fills the weeks that a stroke skipped" {
  var levels: Levels = List.filled(52, Level.units(0))
  draw_line(edit levels, (5, 4), (2, 1))
  expect levels[..6] == [0, 1, 2, 3, 4, 0]
}
