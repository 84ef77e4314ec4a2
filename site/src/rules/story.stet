// Where the fish are in a given week, and what happens to them in it.
import ./calendar { RunningWeek, Week, running_from, week_of_year }
import ./fates { Fate, Survey, is_survey_of }
import ./fish { Fish }
import ./floodplain { Floodplain, Id }
import ./proofs/journeys { ways_home_can_be_swum }
import ./routes { Crossing, can_be_made, is_there_by }
import ./words { names_of }

part proofs/story

// How far a wetland's brood has got. Grown young wait in `place` for the next channel to open.
pub type Stage = empty | spawning | growing | waiting(place: Id) | home | stranded

pub fn stage_of(fish: Fish, wetland: Id, fate: Fate, week: RunningWeek) -> Stage {
  claim terminates
  claim never panics
  claim (result is :empty) == not (fate.way_in() is some(way_in) and way_in.week <= week)
  claim (result is :spawning) == (fate.way_in()?.week == week)
  claim (result is :home)
    == (fate is :useful(way_in, way_home)
      and way_in.week + fish.growing_weeks <= week
      and way_home.week <= week)
  claim (result is :stranded)
    == (fate is :stranded(way_in) and way_in.week < week and is_too_late(fish, way_in.week, week))
  claim (result is :growing)
    == (fate.way_in() is some(way_in)
      and way_in.week < week < way_in.week + fish.growing_weeks
      and result is not :stranded)

  spawned = fate.way_in()?.week else return :empty
  if week < spawned { return :empty }
  if week == spawned { return :spawning }
  if fate is :stranded(_) and week >= stranding_week(fish, spawned) { return :stranded }
  if week < spawned + fish.growing_weeks { return :growing }

  :useful(_, way_home) = fate else return :waiting(wetland)
  if week >= way_home.week { return :home }
  :waiting(way_home.route.last_where(crossing => crossing.week <= week)?.to else wetland)
}

// The fish's year is ending, or else the young have grown and their season to return is over.
spec fn is_too_late(fish: Fish, spawned: RunningWeek, week: RunningWeek) -> Bool {
  week >= fish.last_week()
    or (week >= spawned + fish.growing_weeks
      and (every later in week..=fish.last_week() { not may_return(fish, later) }))
}

spec fn may_return(fish: Fish, week: RunningWeek) -> Bool { fish.returning.has(week_of_year(week)) }

// The week by which the young have grown and their last chance to return has passed.
pub fn stranding_week(fish: Fish, spawned: RunningWeek) -> Int {
  claim every week: RunningWeek { (week >= result) == is_too_late(fish, spawned, week) }

  var week: Int = fish.last_week()
  if fish.returning.has(week_of_year(week)) { return week }
  while week > spawned + fish.growing_weeks and not fish.returning.has(week_of_year(week - 1)) {
    week -= 1
  }

  prove week <= spawned + fish.growing_weeks or may_return(fish, week - 1)

  week
}

pub data Swim { crossing: Crossing, is_young: Bool }

// The fish that are drawn in the channels this week.
pub fn swims(plain: Floodplain, fish: Fish, found: Survey, week: Week) -> List<Swim> {
  claim terminates
  spec this_week = running_from(fish.spawning.first, week)

  // The first rule holds for the fish that are drawn, and each kind is drawn only in its season.
  claim if is_survey_of(plain, fish, found) {
    every swim in result {
      can_be_made(plain, swim.crossing)
        and swim.crossing.week == this_week
        and (if swim.is_young { fish.returning } else { fish.spawning }).has(week)
    }
  }

  // Adults never appear in a channel that they can't have got to.
  claim if is_survey_of(plain, fish, found) {
    every swim in result {
      swim.is_young or is_there_by(found.adults, swim.crossing.from, this_week)
    }
  }

  // These are just the fish that are on their way.
  claim if is_survey_of(plain, fish, found) {
    every crossing: Crossing {
      result.has(Swim { crossing, is_young: false })
          == are_adults_in(plain, fish, found, this_week, crossing)
        and result.has(Swim { crossing, is_young: true })
          == are_young_in(found, this_week, crossing)
    }
  }

  now = running_from(fish.spawning.first, week)
  prove every wetland, fate in found.fates {
    if is_survey_of(plain, fish, found) and fate is :useful(_, way_home) {
      every crossing in way_home.route {
        can_be_made(plain, crossing) and fish.returning.has(week_of_year(crossing.week))
      }
    }
  } by {
    if fate is :useful(way_in, way_home) {
      ways_home_can_be_swum(plain, fish, wetland, way_in.week, way_home)
    }
  }

  adults_crossing(plain, fish, found, now).map(crossing => Swim { crossing, is_young: false })
    + young_crossing(found, now).map(crossing => Swim { crossing, is_young: true })
}

// Adults keep coming along their routes for as long as those are open.
spec fn are_adults_in(
  plain: Floodplain,
  fish: Fish,
  found: Survey,
  now: RunningWeek,
  crossing: Crossing,
) -> Bool {
  can_be_made(plain, crossing)
    and fish.spawning.has(week_of_year(now))
    and (any _, arrival in found.adults {
      arrival.week <= now
        and arrival.route.last() is some(last)
        and crossing == Crossing { ..last, week: now }
    })
}

// The young go once.
spec fn are_young_in(found: Survey, now: RunningWeek, crossing: Crossing) -> Bool {
  crossing.week == now
    and (any _, fate in found.fates { fate is :useful(_, way) and way.route.has(crossing) })
}

fn adults_crossing(
  plain: Floodplain,
  fish: Fish,
  found: Survey,
  now: RunningWeek,
) -> List<Crossing> {
  claim if is_survey_of(plain, fish, found) {
    every crossing: Crossing {
      result.has(crossing) == are_adults_in(plain, fish, found, now, crossing)
    }
  }

  week = week_of_year(now)
  var all = List<Crossing>()
  for _, arrival in found.adults {
    invariant if is_survey_of(plain, fish, found) {
      every crossing in all { are_adults_in(plain, fish, found, now, crossing) }
    }

    invariant every place, done in found.adults {
      if not _rest.has(place)
          and done.week <= now
          and done.route.last() is some(crossing)
          and fish.spawning.has(week)
          and can_be_made(plain, Crossing { ..crossing, week: now }) {
        all.has(Crossing { ..crossing, week: now })
      }
    }

    last = arrival.route.last() else continue
    is_open = plain.channels[last.channel].passage(plain.levels, week) == :passable
    if arrival.week <= now and fish.spawning.has(week) and is_open {
      all.push(Crossing { ..last, week: now })
    }
  }

  all
}

// Broods that share a channel are drawn as one.
fn young_crossing(found: Survey, now: RunningWeek) -> List<Crossing> {
  claim every crossing: Crossing { result.has(crossing) == are_young_in(found, now, crossing) }

  var all = List<Crossing>()
  for _, fate in found.fates {
    invariant every id, done in found.fates {
      if not _rest.has(id) and done is :useful(_, way) {
        every crossing in way.route { crossing.week != now or all.has(crossing) }
      }
    }

    :useful(_, way_home) = fate else continue
    spec before = all
    for at, crossing in way_home.route {
      invariant every other in all { are_young_in(found, now, other) }
      invariant every other in before { all.has(other) }
      invariant every other in way_home.route[..at] { other.week != now or all.has(other) }

      if crossing.week == now and not all.has(crossing) { all.push(crossing) }
    }
  }

  all
}

// A sentence for each thing that happens in this week.
pub fn news(plain: Floodplain, fish: Fish, found: Survey, week: Week) -> List<Text> {
  now = running_from(fish.spawning.first, week)
  var reached = List<Id>(), home = List<Id>(), stranded = List<Id>()
  var moved_to = Map<Id, List<Id>>()
  for id, fate in found.fates {
    stage = stage_of(fish, id, fate, now)
    before = if now == 1 { Stage.empty } else { stage_of(fish, id, fate, now - 1) }
    if stage == before { continue }
    match stage {
      :spawning => reached.push(id)
      :waiting(place) if place != id => moved_to.get_or_insert(place, []).push(id)
      :home => home.push(id)
      :stranded => stranded.push(id)
      else => {}
    }
  }

  moves = moved_to.map(
    (place, ids) => "Young from {names_of(plain, ids)} move on to {plain.waters[place].name}."
  )
  sentence("{fish.name} reach", plain, reached)
    + moves
    + sentence("Young are back in the river from", plain, home)
    + sentence("Young are left stranded in", plain, stranded)
}

fn sentence(opening: Str, plain: Floodplain, ids: [Id]) -> List<Text> {
  if ids.is_empty() { [] } else { ["{opening} {names_of(plain, ids)}."] }
}
