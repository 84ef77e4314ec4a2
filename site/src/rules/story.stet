// Where the fish are in a given week, and what happens to them in it.
import ./calendar { RunningWeek, Week, running_from, week_of_year }
import ./fates { Fate, Survey }
import ./fish { Fish }
import ./floodplain { Floodplain, Id }
import ./routes { Crossing }
import ./words { names_of }

// How far a wetland's brood has got. Grown young wait in `place` for the next channel to open.
pub type Stage = empty | spawning | growing | waiting(place: Id) | home | stranded

pub fn stage_of(fish: Fish, wetland: Id, fate: Fate, week: RunningWeek) -> Stage {
  // Young are never shown safe at home unless they get there, or stranded if they do.
  claim if result is :home { fate is :useful(_, way_home) and way_home.week <= week }
  claim if result is :stranded { fate is :stranded(_) }

  spawned = fate.way_in()?.week else return :empty
  if week < spawned { return :empty }
  if week == spawned { return :spawning }
  if fate is :stranded(_) and week >= stranding_week(fish, spawned) { return :stranded }
  if week < spawned + fish.growing_weeks { return :growing }

  :useful(_, way_home) = fate else return :waiting(wetland)
  if week >= way_home.week { return :home }
  :waiting(way_home.route.last_where(crossing => crossing.week <= week)?.to else wetland)
}

// The week by which the young have grown and their last chance to return has passed.
pub fn stranding_week(fish: Fish, spawned: RunningWeek) -> Int {
  var week: Int = fish.last_week()
  while week > spawned + fish.growing_weeks and not fish.returning.has(week_of_year(week - 1)) {
    week -= 1
  }

  week
}

pub data Swim { crossing: Crossing, is_young: Bool }

// Adults keep coming along their routes for as long as those are open. The young go once.
pub fn swims(plain: Floodplain, fish: Fish, found: Survey, week: Week) -> List<Swim> {
  now = running_from(fish.spawning.first, week)
  var all = List<Swim>()
  for _, arrival in found.adults {
    last = arrival.route.last() else continue
    is_open = plain.channels[last.channel].passage(plain.levels, week) == :passable
    if arrival.week <= now and fish.spawning.has(week) and is_open {
      all.push(Swim { crossing: Crossing { ..last, week: now }, is_young: false })
    }
  }

  for _, fate in found.fates {
    :useful(_, way_home) = fate else continue
    for crossing in way_home.route {
      swim = Swim { crossing, is_young: true }
      if crossing.week == now and not all.has(swim) { all.push(swim) }
    }
  }

  all
}

// A sentence for each thing that happens in this week.
pub fn news(plain: Floodplain, fish: Fish, found: Survey, week: Week) -> List<Text> {
  now = running_from(fish.spawning.first, week)
  var reached = List<Id>(), home = List<Id>(), stranded = List<Id>()
  var moved_to = Map<Id, List<Id>>()
  for id, fate in found.fates {
    stage = stage_of(fish, id, fate, now)
    before = if now == 1 { Stage.empty } else { stage_of(fish, id, fate, now - 1) }
    if stage == before { continue }
    match stage {
      :spawning => reached.push(id)
      :waiting(place) if place != id => moved_to.get_or_insert(place, []).push(id)
      :home => home.push(id)
      :stranded => stranded.push(id)
      else => {}
    }
  }

  moves = moved_to.map(
    (place, ids) => "Young from {names_of(plain, ids)} move on to {plain.waters[place].name}."
  )
  sentence("{fish.name} reach", plain, reached)
    + moves
    + sentence("Young are back in the river from", plain, home)
    + sentence("Young are left stranded in", plain, stranded)
}

fn sentence(opening: Str, plain: Floodplain, ids: [Id]) -> List<Text> {
  if ids.is_empty() { [] } else { ["{opening} {names_of(plain, ids)}."] }
}
