// Why more open channels, or an earlier start, never close a way home.
part of fates

import ../floodplain { has_same_waters }
import ../routes { is_as_open, still_leads }

// A way home is still one if more channels are open, or the young were spawned earlier.
pub proof fn still_gets_home(
  plain: Floodplain,
  opened: Floodplain,
  fish: Fish,
  wetland: Id,
  spawned: RunningWeek,
  earlier: RunningWeek,
  way: Arrival,
) {
  require is_as_open(plain, opened) and has_same_waters(plain, opened)
  claim if earlier <= spawned and is_way_home(plain, fish, wetland, spawned, way) {
    is_way_home(opened, fish, wetland, earlier, way)
  }

  if earlier <= spawned
      and fish.trip_home(wetland, spawned) is some(trip)
      and fish.trip_home(wetland, earlier) is some(longer) {
    prove every river: Id {
      if leads_to(plain, trip, way.route, river, way.week) {
        leads_to(opened, longer, way.route, river, way.week)
      }
    } by {
      still_leads(plain, trip, opened, longer, way.route, river, way.week)
    }
  }
}
