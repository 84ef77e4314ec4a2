// Drier and wetter years than the typical one, to see whether a proposal still pays off in them.
import ./fates { total_useful }
import ./fish { Fish }
import ./floodplain { Floodplain, Level, Metres, nearest_level }
import ./likeness { keeps_every_wetland }

pub table Year | shift: Metres | label: Str           | phrase: Str {
  very_dry     | -1            | "River 1 m lower"    | "a year when the river is 1 m lower"
  dry          | -0.5          | "River 0.5 m lower"  | "a year when the river is 0.5 m lower"
  typical      | 0             | "Typical year"       | "a typical year"
  wet          | 0.5           | "River 0.5 m higher" | "a year when the river is 0.5 m higher"
  very_wet     | 1             | "River 1 m higher"   | "a year when the river is 1 m higher"
}

// Every week's level moves by the year's shift, or as far as a level can go.
pub fn in_year(plain: Floodplain, year: Year) -> Floodplain {
  claim identical(result.waters, plain.waters) and identical(result.channels, plain.channels)
  claim every i in 0..52 {
    if -100 <= plain.levels[i] + year.shift <= 1000 {
      result.levels[i] == plain.levels[i] + year.shift
    }
  }

  claim if year == :typical { result.levels == plain.levels }

  Floodplain { ..plain, levels: plain.levels.map(level => nearest_level(level + year.shift)) }
}

// A lower river never makes more wetland useful.
pub proof fn drier_is_no_better(plain: Floodplain, drier: Year, wetter: Year, fish: Fish) {
  require drier.shift <= wetter.shift
  claim total_useful(in_year(plain, drier), fish) <= total_useful(in_year(plain, wetter), fish)

  keeps_every_wetland(in_year(plain, drier), in_year(plain, wetter), fish)
}
