test "a span includes both of its ends, and may run over New Year" {
  monsoon = Span { first: 23, last: 25 }
  expect [22, 23, 25, 26].map(week => monsoon.has(week)) == [false, true, true, false]
  winter = Span { first: 51, last: 2 }
  expect [50, 51, 1, 2, 3].map(week => winter.has(week)) == [false, true, true, true, false]
  expect (monsoon.length(), winter.length(), whole_year.length()) == (3, 4, 52)
}

test "spans hold just the weeks that they were made from" (weeks: List<Week>, week: Week) {
  expect spans_where(each => weeks.has(each)).any(span => span.has(week)) == weeks.has(week)
}

expect spans_where(week => week is 3..=5 | 52)
  == [Span { first: 3, last: 5 }, Span { first: 52, last: 52 }]

expect whole_year.dates() == "1 Jan – 30 Dec"
expect Span { first: 23, last: 26 }.dates() == "4 Jun – 1 Jul"

// Pohela Boishakh is on 14 April, two days before week 16 begins.
expect (first_date(16), bangla_date(16)) == ("16 Apr", "3 Boishakh")
expect (bangla_date(1), bangla_date(52)) == ("17 Poush", "9 Poush")
