// Why the stage that's shown for a brood is true.
part of story

import ../fates { can_be_used, is_quickest, is_trap, is_true_fate, is_way_home, is_way_in }
import ../routes { Arrival, leads_to }
import ./reach { can_reach, passes_through }

// What's shown agrees with what the fish can do, by any route.
// README.md relies on this, under "Broods".
pub proof fn stages_are_true(
  plain: Floodplain,
  fish: Fish,
  wetland: Id,
  fate: Fate,
  week: RunningWeek,
) {
  require is_true_fate(plain, fish, wetland, fate) and is_quickest(plain, fish, wetland, fate)

  spec stage = stage_of(fish, wetland, fate, week)

  // The young are shown at home from the first week in which they can be there.
  claim (stage is :home)
    == (fate.way_in() is some(way_in)
      and (any way: Arrival {
        is_way_home(plain, fish, wetland, way_in.week, way) and way.week <= week
      }))

  // They're shown stranded only in a trap, and waiting only where they can have got to.
  claim if stage is :stranded { is_trap(plain, fish, wetland) }
  claim if stage is :waiting(place) and place != wetland {
    fate.way_in() is some(way_in)
      and fish.trip_home(wetland, way_in.week) is some(trip)
      and can_reach(plain, trip, place, week)
  }

  // The year ends with every brood at home or stranded, but for one that has only just been
  // spawned.
  claim if week == fish.last_week() {
    (stage is :home) == can_be_used(plain, fish, wetland)
      and (stage is :stranded | :spawning) == is_trap(plain, fish, wetland)
  }

  // The quickest ways in and home end within the fish's year.
  if fate is :stranded(way_in) {
    prove is_way_in(plain, fish, wetland, Arrival {
      ..way_in,
      week: min(way_in.week, fish.last_week()),
    })
  }

  if fate is :useful(way_in, way_home) and fish.trip_home(wetland, way_in.week) is some(trip) {
    in_time = Arrival { ..way_home, week: min(way_home.week, fish.last_week()) }
    prove is_way_home(plain, fish, wetland, way_in.week, in_time)
    prove every river: Id {
      if leads_to(plain, trip, way_home.route, river, way_home.week) {
        every crossing in way_home.route {
          if crossing.week <= week { can_reach(plain, trip, crossing.to, week) }
        }
      }
    } by {
      passes_through(plain, trip, way_home.route, river, way_home.week, week)
    }
  }
}
