// A quicker way to the outcomes, for a search that tries thousands of floodplains and needs no
// routes. A survey follows each brood home, where this works back from the rivers just once.
import ./calendar { RunningWeek, week_of_year }
import ./fish { Fish }
import ./floodplain { Floodplain, Hectares, Id }
import ./routes { arrivals, next_crossing }

pub fn quick_useful_area(plain: Floodplain, fish: Fish) -> Hectares {
  gets_home = reached_waters(plain, fish)
  plain.waters.entry_list()
    .sum(entry => if gets_home.get(entry.key) == true { entry.value.area() } else { 0 })
}

// Whether the fish come to a wetland that was out of their reach, and their young are stranded.
pub fn has_new_trap(before: Floodplain, after: Floodplain, fish: Fish) -> Bool {
  was_reached = arrivals(before, fish.trip_in(before))
  gets_home = reached_waters(after, fish)
  after.waters.any(
    (id, water) => water.is_wetland() and gets_home.get(id) == false and not was_reached.has(id)
  )
}

// For each water body that the adults reach, whether young that hatched there would get home.
fn reached_waters(plain: Floodplain, fish: Fish) -> Map<Id, Bool> {
  adults = arrivals(plain, fish.trip_in(plain))
  found = deadlines(plain, fish)
  var gets_home = Map<Id, Bool>()
  for id, way_in in adults {
    gets_home[id] = is_in_time(found, id, way_in.week + fish.growing_weeks)
  }

  gets_home
}

// The last week in which young can be in each water body, and still get home.
type Deadlines = Map<Id, RunningWeek>

fn is_in_time(found: Deadlines, place: Id, week: Int) -> Bool {
  found.get(place) is some(deadline) and week <= deadline
}

fn deadlines(plain: Floodplain, fish: Fish) -> Deadlines {
  var found = Deadlines()
  for river in plain.rivers() { found[river] = fish.last_week() }
  for week in reverse fish.spawning.first..=fish.last_week() {
    if fish.returning.has(week_of_year(week)) { spread_back(plain, week, edit found) }
  }

  found
}

// Adds the water bodies for which this week is the last chance.
fn spread_back(plain: Floodplain, week: RunningWeek, edit found: Deadlines) {
  loop {
    crossing = next_crossing(plain, week, found) else return
    found[crossing.to] = week
  }
}
