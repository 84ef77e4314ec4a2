// What follows for the fish when one floodplain is as open as another, or the two are alike.
import ../calendar { RunningWeek }
import ../fates {
  can_be_reached, can_be_used, is_quickest, is_round_trip, is_true_fate, is_way_home, is_way_in,
  still_gets_home, total_useful, useful_area, Fate,
}
import ../fish { Fish }
import ../floodplain { Floodplain, Hectares, Id, Water, has_same_waters }
import ../routes { Arrival, is_as_open, still_leads }

// They have the same water bodies, and the same crossings can be made in both.
pub spec fn are_alike(a: Floodplain, b: Floodplain) -> Bool {
  has_same_waters(a, b) and is_as_open(a, b) and is_as_open(b, a)
}

pub proof fn keeps_every_way(plain: Floodplain, opened: Floodplain, fish: Fish) {
  require has_same_waters(plain, opened) and is_as_open(plain, opened)
  claim every wetland: Id, way: Arrival {
    if is_way_in(plain, fish, wetland, way) { is_way_in(opened, fish, wetland, way) }
  } by {
    still_leads(
      plain,
      fish.trip_in(plain),
      opened,
      fish.trip_in(opened),
      way.route,
      wetland,
      way.week,
    )
  }

  claim every wetland: Id, spawned: RunningWeek, way: Arrival {
    if is_way_home(plain, fish, wetland, spawned, way) {
      is_way_home(opened, fish, wetland, spawned, way)
    }
  } by {
    still_gets_home(plain, opened, fish, wetland, spawned, spawned, way)
  }
}

pub proof fn keeps_every_wetland(plain: Floodplain, opened: Floodplain, fish: Fish) {
  require has_same_waters(plain, opened) and is_as_open(plain, opened)
  claim every id: Id {
    if can_be_reached(plain, fish, id) { can_be_reached(opened, fish, id) }
  }

  claim every id: Id {
    if can_be_used(plain, fish, id) { can_be_used(opened, fish, id) }
  }

  claim total_useful(plain, fish) <= total_useful(opened, fish)

  keeps_every_way(plain, opened, fish)
  prove every id: Id, way_in: Arrival, way_home: Arrival {
    if is_round_trip(plain, fish, id, way_in, way_home) {
      is_round_trip(opened, fish, id, way_in, way_home)
    }
  }

  adds_up_to_no_less(plain.waters.entry_list(), opened.waters.entry_list(), plain, opened, fish)
}

proof fn adds_up_to_no_less(
  before: [MapEntry<Id, Water>],
  after: [MapEntry<Id, Water>],
  plain: Floodplain,
  opened: Floodplain,
  fish: Fish,
) {
  require before.size == after.size
  require every i in 0..before.size {
    useful_area(plain, fish, before[i].key, before[i].value)
      <= useful_area(opened, fish, after[i].key, after[i].value)
  }

  claim before.sum(entry => useful_area(plain, fish, entry.key, entry.value))
    <= after.sum(entry => useful_area(opened, fish, entry.key, entry.value))

  if not before.is_empty() {
    adds_up_to_no_less(before[..before.size - 1], after[..after.size - 1], plain, opened, fish)
  }
}

// Each wetland has the same fate in both, with the same weeks and routes.
// README.md relies on this, under "Gains and the table agree".
pub proof fn have_the_same_outcomes(a: Floodplain, b: Floodplain, fish: Fish) {
  require are_alike(a, b)
  claim every id: Id { can_be_reached(a, fish, id) == can_be_reached(b, fish, id) }
  claim every id: Id { can_be_used(a, fish, id) == can_be_used(b, fish, id) }
  claim every id: Id, fate: Fate {
    is_true_fate(a, fish, id, fate) == is_true_fate(b, fish, id, fate)
  }

  claim every id: Id, fate: Fate {
    is_quickest(a, fish, id, fate) == is_quickest(b, fish, id, fate)
  }

  claim total_useful(a, fish) == total_useful(b, fish)

  keeps_every_way(a, b, fish)
  keeps_every_way(b, a, fish)
  keeps_every_wetland(a, b, fish)
  keeps_every_wetland(b, a, fish)
}

// Names and places on the map change no crossing.
// README.md relies on this, under "Gains and the table agree".
pub proof fn labels_make_no_difference(plain: Floodplain) {
  claim are_alike(plain, plain.unlabelled())
}
