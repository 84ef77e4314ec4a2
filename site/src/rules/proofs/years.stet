// How one kind of year compares with another.
part of years

import ../fates { total_useful }
import ../fish { Fish }
import ./likeness { keeps_every_wetland }

// A lower river never makes more wetland useful.
// README.md relies on this, under "Other years".
pub proof fn drier_is_no_better(plain: Floodplain, drier: Year, wetter: Year, fish: Fish) {
  require drier.shift <= wetter.shift
  claim total_useful(in_year(plain, drier), fish) <= total_useful(in_year(plain, wetter), fish)

  keeps_every_wetland(in_year(plain, drier), in_year(plain, wetter), fish)
}
