// Drier and wetter years than the typical one, to see whether a proposal still pays off in them.
import ./floodplain { Floodplain, Metres, nearest_level }

part proofs/years

pub table Year | shift: Metres | label: Str           | phrase: Str {
  very_dry     | -1            | "River 1 m lower"    | "a year when the river is 1 m lower"
  dry          | -0.5          | "River 0.5 m lower"  | "a year when the river is 0.5 m lower"
  typical      | 0             | "Typical year"       | "a typical year"
  wet          | 0.5           | "River 0.5 m higher" | "a year when the river is 0.5 m higher"
  very_wet     | 1             | "River 1 m higher"   | "a year when the river is 1 m higher"
}

// Every week's level moves by the year's shift, or as far as a level can go.
pub fn in_year(plain: Floodplain, year: Year) -> Floodplain {
  claim identical(result.waters, plain.waters) and identical(result.channels, plain.channels)
  claim every i in 0..52 {
    if -100 <= plain.levels[i] + year.shift <= 1000 {
      result.levels[i] == plain.levels[i] + year.shift
    }
  }

  claim if year == :typical { result.levels == plain.levels }

  Floodplain { ..plain, levels: plain.levels.map(level => nearest_level(level + year.shift)) }
}
