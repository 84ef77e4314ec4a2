// Why the floodplain on which a gain is measured tells the same story as the one that's shown.
part of showing

import ../calendar { Week }
import ../fates { Survey, can_be_reached, can_be_used, is_trap, survey }
import ../fish { Fish }
import ../floodplain { Id, Water, has_same_waters, lets_fish_through }
import ../proposals { Gain, Work, gain, is_after }
import ./likeness { are_alike, have_the_same_outcomes }

// The gain is just the difference between two tables of wetlands.
pub spec fn is_the_difference(today: Floodplain, gained: Gain, was: Survey, now: Survey) -> Bool {
  gained.area == now.useful - was.useful
    and (every id: Id {
      gained.won.has(id)
        == (now.fates.get(id) is some(:useful(_, _))
          and was.fates.get(id) is not some(:useful(_, _)))
    })
    and (every id: Id {
      gained.traps.has(id)
        == (now.fates.get(id) is some(:stranded(_)) and was.fates.get(id) is some(:unreached))
    })
    and gained.trap_area == today.area_of(gained.traps)
}

// `all` asks for the same work as the other two together, in any order, whether or not it's ticked.
pub spec fn is_together(ticked: [Proposal], more: [Proposal], all: [Proposal]) -> Bool {
  every channel: Id, work: Work {
    asks_for(all, channel, work)
      == (asks_for(ticked, channel, work) or asks_for(more, channel, work))
  }
}

spec fn asks_for(proposals: [Proposal], channel: Id, work: Work) -> Bool {
  any proposal in proposals { proposal.channel == channel and proposal.work == work }
}

// Whatever gain the page promises for `more`, ticking those too changes the table by just that.
// README.md relies on this, under "Gains and the table agree".
pub proof fn gains_match_the_table(
  today: Floodplain,
  year: Year,
  fish: Fish,
  ticked: [Proposal],
  more: [Proposal],
  all: [Proposal],
) {
  require is_together(ticked, more, all)

  spec was = survey(as_shown(today, year, ticked), fish)
  spec now = survey(as_shown(today, year, all), fish)
  spec baseline = baseline_for(today, year)

  // What a proposal gains alone, and what the ticked ones gain together.
  claim if ticked.is_empty() {
    is_the_difference(today, gain(baseline, more, fish), was, now)
  }

  // What a proposal gains with the others ticked.
  claim is_the_difference(today, gain(carry_out(baseline, ticked), more, fish), was, now)

  // What an idea gains.
  claim is_the_difference(today, gain(as_shown(today, year, ticked), more, fish), was, now)

  plain = in_year(today, year)
  one_after_another(plain, [], baseline, ticked, carry_out(baseline, ticked), ticked)
  if ticked.is_empty() {
    is_measured_truly(today, year, fish, ticked, more, all, baseline)
  }

  is_measured_truly(today, year, fish, ticked, more, all, carry_out(baseline, ticked))
  is_measured_truly(today, year, fish, ticked, more, all, as_shown(today, year, ticked))
}

proof fn one_after_another(
  plain: Floodplain,
  first: [Proposal],
  between: Floodplain,
  second: [Proposal],
  after: Floodplain,
  all: [Proposal],
) {
  require is_after(plain, first, between) and is_after(between, second, after)
  require is_together(first, second, all)
  claim is_after(plain, all, after)

  prove every proposal in first { asks_for(all, proposal.channel, proposal.work) }
  prove every proposal in second { asks_for(all, proposal.channel, proposal.work) }
  prove every proposal in all {
    asks_for(first, proposal.channel, proposal.work)
      or asks_for(second, proposal.channel, proposal.work)
  }
}

proof fn come_out_alike(plain: Floodplain, proposals: [Proposal], a: Floodplain, b: Floodplain) {
  require is_after(plain, proposals, a) and is_after(plain, proposals, b)
  claim are_alike(a, b)

  prove every id, _ in plain.channels { a.channels[id].passable_at == b.channels[id].passable_at }
  prove every id, _ in plain.channels {
    every week: Week {
      a.channels[id].is_gate_open(week) == b.channels[id].is_gate_open(week)
    }
  }

  prove every id, _ in plain.channels {
    every week: Week {
      lets_fish_through(a.channels[id], plain.levels, week)
        == lets_fish_through(b.channels[id], plain.levels, week)
    }
  }
}

proof fn is_measured_truly(
  today: Floodplain,
  year: Year,
  fish: Fish,
  ticked: [Proposal],
  more: [Proposal],
  all: [Proposal],
  measured: Floodplain,
) {
  require is_together(ticked, more, all) and is_after(in_year(today, year), ticked, measured)

  spec before = as_shown(today, year, ticked)
  spec after = as_shown(today, year, all)
  claim is_the_difference(
    today,
    gain(measured, more, fish),
    survey(before, fish),
    survey(after, fish),
  )

  plain = in_year(today, year)
  changed = carry_out(measured, more)
  one_after_another(plain, ticked, measured, more, changed, all)
  come_out_alike(plain, ticked, measured, before)
  come_out_alike(plain, all, changed, after)
  have_the_same_outcomes(measured, before, fish)
  have_the_same_outcomes(changed, after, fish)
  lists_just_so(before, fish)
  lists_just_so(after, fish)
  gained = gain(measured, more, fish)
  prove every id: Id {
    gained.won.has(id)
      == (is_wetland(today, id)
        and can_be_used(after, fish, id)
        and not can_be_used(before, fish, id))
  }

  prove every id: Id {
    gained.traps.has(id)
      == (is_wetland(today, id)
        and is_trap(after, fish, id)
        and not can_be_reached(before, fish, id))
  }

  prove every id: Id {
    is_wetland(before, id) == is_wetland(today, id)
      and is_wetland(after, id) == is_wetland(today, id)
  }

  has_the_same_area(today, measured, gained.traps)
}

spec fn is_wetland(plain: Floodplain, id: Id) -> Bool {
  plain.waters.get(id) is some(water) and water.is_wetland()
}

proof fn lists_just_so(plain: Floodplain, fish: Fish) {
  spec fates = survey(plain, fish).fates
  claim every id: Id {
    (fates.get(id) is some(:useful(_, _)))
      == (is_wetland(plain, id) and can_be_used(plain, fish, id))
  }

  claim every id: Id {
    (fates.get(id) is some(:stranded(_))) == (is_wetland(plain, id) and is_trap(plain, fish, id))
  }

  claim every id: Id {
    (fates.get(id) is some(:unreached))
      == (is_wetland(plain, id) and not can_be_reached(plain, fish, id))
  }
}

proof fn has_the_same_area(a: Floodplain, b: Floodplain, ids: [Id]) {
  require has_same_waters(a, b)
  claim a.area_of(ids) == b.area_of(ids)

  add_up_the_same(a.waters.entry_list(), b.waters.entry_list(), ids)
}

proof fn add_up_the_same(a: [MapEntry<Id, Water>], b: [MapEntry<Id, Water>], ids: [Id]) {
  require a.size == b.size
  require every i in 0..a.size { a[i].key == b[i].key and a[i].value.kind == b[i].value.kind }
  claim a.sum(entry => if ids.has(entry.key) { entry.value.area() } else { 0 })
    == b.sum(entry => if ids.has(entry.key) { entry.value.area() } else { 0 })

  if not a.is_empty() { add_up_the_same(a[..a.size - 1], b[..b.size - 1], ids) }
}
