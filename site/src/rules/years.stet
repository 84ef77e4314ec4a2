// Drier and wetter years than the typical one, to see whether a proposal still pays off in them.
import ./floodplain { Floodplain, Level, Metres }

pub table Year | shift: Metres | label: Str           | phrase: Str {
  very_dry     | -1            | "River 1 m lower"    | "a year when the river is 1 m lower"
  dry          | -0.5          | "River 0.5 m lower"  | "a year when the river is 0.5 m lower"
  typical      | 0             | "Typical year"       | "a typical year"
  wet          | 0.5           | "River 0.5 m higher" | "a year when the river is 0.5 m higher"
  very_wet     | 1             | "River 1 m higher"   | "a year when the river is 1 m higher"
}

pub fn in_year(plain: Floodplain, year: Year) -> Floodplain {
  Floodplain { ..plain, levels: plain.levels.map(level => Level.of(level + year.shift) else level) }
}
