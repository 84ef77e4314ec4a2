// A typical year of 52 weeks, which comes round again after week 52.
import json { Json }

pub const weeks_in_year = 52

pub type Week = Int where 1 <= it <= weeks_in_year

// A fish's year can run past December. So its weeks are counted on from 52, and week 53 is week 1
// of the next year.
pub type RunningWeek = Int where 1 <= it <= 2 * weeks_in_year

pub fn week_of_year(week: RunningWeek) -> Week {
  claim result == week or result == week - 52

  if week > weeks_in_year { week - weeks_in_year } else { week }
}

// The first time that `week` comes round, counting from `start`.
pub fn running_from(start: Week, week: Week) -> RunningWeek {
  claim start <= result < start + 52 and week_of_year(result) == week

  if week < start { week + weeks_in_year } else { week }
}

// Some weeks in a row, with both ends included. If `last` is before `first`, they run over New
// Year.
pub data Span is Json { first: Week, last: Week }

pub fn Span.length(self) -> Week { running_from(@first, @last) - @first + 1 }

pub fn Span.has(self, week: Week) -> Bool {
  claim result == (running_from(@first, week) <= running_from(@first, @last))

  if @first <= @last { @first <= week <= @last } else { week >= @first or week <= @last }
}

pub const whole_year = Span { first: 1, last: weeks_in_year }

const weeks_of_year: List<Week> = List.filled_by(weeks_in_year, i => i + 1)

// Groups the weeks that pass a test into spans, none of which runs over New Year.
pub fn spans_where(is_included: fn(Week) -> Bool) -> List<Span> {
  spans_of(weeks_of_year.filter(week => is_included(week)))
}

pub fn spans_of(weeks: [Week]) -> List<Span> {
  claim every week: Week { result.any(span => span.has(week)) == weeks.has(week) }

  var spans = List<Span>()
  for week in 1..=weeks_in_year {
    // The spans have just the weeks that have been passed so far.
    invariant every other: Week {
      spans.any(span => span.has(other)) == (other < week and weeks.has(other))
    }

    if not weeks.has(week) { continue }
    if spans.last()?.last == week - 1 {
      spans[spans.size - 1].last = week
    } else {
      spans.push(Span { first: week, last: week })
    }
  }

  spans
}

// `first_day` counts from 1 January, in a year with no leap day.
pub data Month { name: Text, first_day: Int }

pub const months: List<Month> = months_from([
  ("Jan", 1), ("Feb", 32), ("Mar", 60), ("Apr", 91), ("May", 121), ("Jun", 152),
  ("Jul", 182), ("Aug", 213), ("Sep", 244), ("Oct", 274), ("Nov", 305), ("Dec", 335),
])

// These follow the calendar that Bangladesh has used since 2019. Poush begins in December.
pub const bangla_months: List<Month> = months_from([
  ("Poush", -15), ("Magh", 15), ("Falgun", 45), ("Choitro", 74), ("Boishakh", 104),
  ("Joishtho", 135), ("Asharh", 166), ("Srabon", 197), ("Bhadro", 228), ("Ashshin", 259),
  ("Kartik", 290), ("Ogrohayon", 320), ("Poush", 350),
])

fn months_from(rows: [(Str, Int)]) -> List<Month> {
  rows.map(((name, first_day)) => Month { name, first_day })
}

fn date_in(calendar: [Month], day: Int) -> Text {
  month = calendar.last_where(month => month.first_day <= day) else panic("the year has no gaps")
  "{day - month.first_day + 1} {month.name}"
}

pub fn first_day(week: Week) -> Int { 7 * week - 6 }

pub fn first_date(week: Week) -> Text { date_in(months, first_day(week)) }
pub fn last_date(week: Week) -> Text { date_in(months, first_day(week) + 6) }
pub fn bangla_date(week: Week) -> Text { date_in(bangla_months, first_day(week)) }

pub fn Span.dates(self) -> Text { "{first_date(@first)} – {last_date(@last)}" }
