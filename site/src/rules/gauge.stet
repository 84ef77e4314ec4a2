// Reads a year of river levels from text, such as a column that's pasted from a spreadsheet.
import unicode
import ./calendar { Week, first_day, weeks_in_year }
import ./floodplain { Level, Levels, Metres }

pub type Unreadable = decimal_comma(Text) | not_a_level(Text) | wrong_count(Int)

// The text has either a level for each week, or one for the middle of each month.
pub fn read_levels(text: Str) -> Levels {
  for piece in unicode.words(text.replace(";", " ")) {
    if has_decimal_comma(with_latin_digits(piece)) { fail Unreadable.decimal_comma(piece) }
  }

  var levels = List<Level>()
  for word in with_latin_digits(text).replace(",", " ").replace(";", " ").words() {
    levels.push(read_level(word) else fail Unreadable.not_a_level(word))
  }

  if levels.size == 12 {
    return List.filled_by(weeks_in_year, i => between_months(levels, i + 1))
  }

  Levels.of(levels) else fail Unreadable.wrong_count(levels.size)
}

// "2,9" could be one level or two, while "2.9,2.5" and "3,3,2" can only be lists.
fn has_decimal_comma(piece: Str) -> Bool {
  piece.cut(',') is (before, some(after)) and is_whole_number(before) and is_whole_number(after)
}

fn is_whole_number(word: Str) -> Bool {
  digits = word.strip_prefix("-") else word.strip_prefix("+") else word
  not digits.is_empty() and digits.bytes.all(byte => byte.is_digit())
}

// Averages often come with many decimals, so they're rounded to the centimetre.
fn read_level(word: Str) -> Level? {
  Level.of(try Metres.from_float(try word.to_float(), :half_even))
}

fn with_latin_digits(text: Str) -> Text {
  var latin: Text = text
  for value, digit in ["০", "১", "২", "৩", "৪", "৫", "৬", "৭", "৮", "৯"] {
    latin = latin.replace(digit, "{value}")
  }

  latin
}

// The 15th of each month, from the December before to the January after.
const mid_months = [-16, 15, 46, 74, 105, 135, 166, 196, 227, 258, 288, 319, 349, 380]

// The level in the middle of a week, on a straight line between the two nearest months.
fn between_months(monthly: [Level], week: Week) -> Level {
  day = first_day(week) + 3
  next = mid_months.partition_point(middle => middle <= day)
  (start, end) = (mid_months[next - 1], mid_months[next])
  (before, after) = (monthly[(next + 10) % 12], monthly[(next + 11) % 12])
  Level.units(before.units + (after.units - before.units) * (day - start) / (end - start))
}

// Sets the levels along a straight line between two weeks, as a quick stroke of the pointer does.
pub fn draw_line(edit levels: Levels, from: (Week, Level), to: (Week, Level)) {
  for week in min(from.0, to.0)..=max(from.0, to.0) {
    rise = if week == to.0 {
      0
    } else {
      (from.1.units - to.1.units) * (week - to.0) / (from.0 - to.0)
    }

    levels[week - 1] = Level.units(to.1.units + rise)
  }
}
