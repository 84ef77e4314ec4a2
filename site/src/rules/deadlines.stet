// A quicker way to the outcomes, for a search that tries thousands of floodplains and needs no
// routes. A survey follows each brood home, where this works back from the rivers just once.
import ./calendar { RunningWeek, week_of_year }
import ./fates { can_be_reached, can_be_used, is_trap, total_useful }
import ./fish { Fish }
import ./floodplain { Floodplain, Hectares, Id }
import ./routes { Crossing, arrivals, is_spread, next_crossing }

part proofs/deadlines

pub fn quick_useful_area(plain: Floodplain, fish: Fish) -> Hectares {
  claim result == total_useful(plain, fish)

  gets_home = whether_young_get_home(plain, fish)
  plain.waters.entry_list()
    .sum(entry => if gets_home.get(entry.key) == true { entry.value.area() } else { 0 })
}

// Whether the fish come to a wetland that was out of their reach, and their young are stranded.
pub spec fn lures_into_trap(before: Floodplain, after: Floodplain, fish: Fish) -> Bool {
  any id, water in after.waters {
    water.is_wetland() and is_trap(after, fish, id) and not can_be_reached(before, fish, id)
  }
}

pub fn has_new_trap(before: Floodplain, after: Floodplain, fish: Fish) -> Bool {
  claim result == lures_into_trap(before, after, fish)

  was_reached = arrivals(before, fish.trip_in(before))
  gets_home = whether_young_get_home(after, fish)
  after.waters.any(
    (id, water) => water.is_wetland() and gets_home.get(id) == false and not was_reached.has(id)
  )
}

// For each water body that the adults reach, whether young that hatched there would get home.
fn whether_young_get_home(plain: Floodplain, fish: Fish) -> Map<Id, Bool> {
  claim every id: Id { result.has(id) == can_be_reached(plain, fish, id) }
  claim every id: Id { (result.get(id) == true) == can_be_used(plain, fish, id) }

  adults = arrivals(plain, fish.trip_in(plain))
  found = deadlines(plain, fish)
  var gets_home = Map<Id, Bool>()
  for id, way_in in adults {
    gets_home[id] = is_in_time(found, id, way_in.week + fish.growing_weeks)
  }

  prove every id: Id { (gets_home.get(id) == true) == can_be_used(plain, fish, id) } by {
    is_used_if_in_time(plain, fish, adults, found, id)
  }

  gets_home
}

// The last week in which young can be in each water body, and still get home.
type Deadlines = Map<Id, RunningWeek>

fn is_in_time(found: Deadlines, place: Id, week: Int) -> Bool {
  found.get(place) is some(deadline) and week <= deadline
}

fn deadlines(plain: Floodplain, fish: Fish) -> Deadlines {
  claim are_deadlines(plain, fish, result, fish.spawning.first)

  var found = Deadlines()
  for river in plain.rivers() { found[river] = fish.last_week() }
  for week in reverse fish.spawning.first..=fish.last_week() {
    invariant are_deadlines(plain, fish, found, week + 1)
    invariant every _, deadline in found { week <= deadline }

    if fish.returning.has(week_of_year(week)) { spread_back(plain, fish, week, edit found) }
  }

  found
}

// Adds the water bodies for which this week is the last chance.
fn spread_back(plain: Floodplain, fish: Fish, week: RunningWeek, edit found: Deadlines) {
  proved require week <= fish.last_week() and fish.returning.has(week_of_year(week))
  proved require every place, deadline in found {
    week <= deadline and can_get_home_from(plain, fish, place, deadline)
  }

  claim every place, deadline in found {
    week <= deadline and can_get_home_from(plain, fish, place, deadline)
  }

  claim every place, deadline in old found { found.get(place) == deadline }
  claim every place, deadline in found { (old found).has(place) or deadline == week }
  claim is_spread(plain, found, week)

  loop {
    crossing = next_crossing(plain, week, found) else return
    proof can_get_home_by_crossing(
      plain,
      fish,
      Crossing { ..crossing, from: crossing.to, to: crossing.from },
      found[crossing.from],
    )
    found[crossing.to] = week
  }
}
