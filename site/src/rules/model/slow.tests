// A slow model of the rules, which shares none of their code and must never be merged with it. It
// tries every week in which the adults might spawn, and keeps a plain list of where the fish are.
import ../calendar { Span, Week }
import ../fish { Fish }
import ../floodplain { Channel, Floodplain, Hectares, Id }
import ../ideas { Idea }
import ../plan { Plan }
import ../proposals { Gain, Proposal }
import ../sketches { weeks }
import ./draws { above_low_water }

pub fn is_within(span: Span, running_week: Int) -> Bool {
  (running_week - span.first).floor_mod(52) <= (span.last - span.first).floor_mod(52)
}

pub fn is_open(channel: Channel, plain: Floodplain, week: Int) -> Bool {
  plain.levels[(week - 1) % 52] >= channel.passable_at
    and (channel.gate is not :working(open) or open.any(span => is_within(span, week)))
}

pub fn is_river(plain: Floodplain, place: Id) -> Bool { plain.waters[place].kind is :river(_) }

fn rivers(plain: Floodplain) -> List<Id> {
  plain.waters.keys().filter(place => is_river(plain, place))
}

pub fn wetlands(plain: Floodplain) -> List<Id> {
  plain.waters.keys().filter(place => plain.waters[place].kind is :wetland(_))
}

pub fn area_in(plain: Floodplain, places: [Id]) -> Hectares {
  places.sum(place => if plain.waters[place].kind is :wetland(area) { area } else { 0 })
}

fn swim(plain: Floodplain, week: Int, edit with_fish: List<Id>) {
  open = plain.channels.values().filter(channel => is_open(channel, plain, week))
  for _ in 0..open.size {
    for channel in open {
      if with_fish.has(channel.from) == with_fish.has(channel.to) { continue }
      with_fish.push(if with_fish.has(channel.from) { channel.to } else { channel.from })
    }
  }
}

pub fn joined_to_rivers(plain: Floodplain, week: Int) -> List<Id> {
  var joined = rivers(plain)
  swim(plain, week, edit joined)
  joined
}

fn week_home(plain: Floodplain, fish: Fish, wetland: Id, spawned: Int) -> Int? {
  var with_young: List<Id> = [wetland]
  for week in spawned + fish.growing_weeks..fish.spawning.first + 52 {
    if is_within(fish.returning, week) { swim(plain, week, edit with_young) }
    if with_young.any(place => is_river(plain, place)) { return week }
  }

  none
}

// The first week in which adults are in the wetland, and the first in which any young are home.
pub fn first_weeks(plain: Floodplain, fish: Fish, wetland: Id) -> (Int?, Int?) {
  var with_adults = rivers(plain), spawned = List<Int>()
  for week in fish.spawning.first..fish.spawning.first + 52 {
    if not is_within(fish.spawning, week) { break }
    swim(plain, week, edit with_adults)
    if with_adults.has(wetland) { spawned.push(week) }
  }

  (spawned.first(), spawned.filter_map(week => week_home(plain, fish, wetland, week)).min())
}

// The wetlands that have each outcome.
pub data Outcomes { useful: List<Id> = [], stranded: List<Id> = [], unreached: List<Id> = [] }

pub fn outcomes(plain: Floodplain, fish: Fish) -> Outcomes {
  var all = Outcomes {}
  for wetland in wetlands(plain) {
    match first_weeks(plain, fish, wetland) {
      (_, some(_)) => all.useful.push(wetland)
      (some(_), none) => all.stranded.push(wetland)
      (none, none) => all.unreached.push(wetland)
    }
  }

  all
}

pub fn changed_by(plain: Floodplain, proposals: [Proposal]) -> Floodplain {
  var changed = copy plain
  for proposal in proposals {
    edit channel = changed.channels[proposal.channel]
    match proposal.work {
      :dig(level) => if level < channel.passable_at { channel.passable_at = level }
      :open_gate(spans) => if edit channel.gate is :working(open) { open.extend(spans) }
    }
  }

  changed
}

pub fn gain_from(plain: Floodplain, proposals: [Proposal], fish: Fish) -> Gain {
  (was, now) = (outcomes(plain, fish), outcomes(changed_by(plain, proposals), fish))
  won = now.useful.filter(wetland => not was.useful.has(wetland))
  traps = now.stranded.filter(wetland => was.unreached.has(wetland))
  Gain { won, area: area_in(plain, won), traps, trap_area: area_in(plain, traps) }
}

// Tries every centimetre, from the channel's own level down to below the lowest water.
pub fn best_digging(plain: Floodplain, channel: Id, fish: Fish) -> Idea? {
  var best: Idea? = none
  for centimetres in reverse -2..=10 {
    proposal = Proposal { channel, work: :dig(above_low_water(centimetres)) }
    gained = gain_from(plain, [proposal], fish)
    if gained.area > (best?.gained.area else 0) { best = Idea { proposal, gained } }
  }

  best
}

pub fn useful_with(plain: Floodplain, id: Id, extra: [Week], fish: Fish) -> Hectares {
  var opened = copy plain
  if edit opened.channels[id].gate is :working(open) {
    for week in extra { open.push(weeks(week, week)) }
  }

  area_in(plain, outcomes(opened, fish).useful)
}

// Tries every choice of the floods, of any size. No channel is passable in any other week.
pub fn best_weeks(plain: Floodplain, id: Id, floods: [Week], fish: Fish) -> List<Week> {
  var choices: List<List<Week>> = [[]]
  for week in floods { choices.append(choices.map(choice => choice + [week])) }

  // The fewest come first, then the one whose last week is soonest, then the week before that.
  choices.sort_by(
    choice => (
      choice.size,
      choice.reversed().map(week => (week - fish.spawning.first).floor_mod(52)),
    )
  )
  most = useful_with(plain, id, List.filled_by(52, i => i + 1), fish)
  choices.first_where(choice => useful_with(plain, id, choice, fish) == most)
    else panic("the floods are all the weeks that matter")
}

pub data Tried { ids: List<Id>, cost: Int, area: Hectares }

pub fn allowed_sets(plan: Plan, fish: Fish) -> List<Tried> {
  var allowed = List<Tried>()
  for bits in 0..1 << plan.proposals.size {
    var ids = List<Id>()
    for at, id in plan.proposals.keys() {
      if (bits >> at) % 2 == 1 { ids.push(id) }
    }

    if plan.proposals.any((id, proposal) => proposal.is_promised and not ids.has(id)) { continue }
    set = ids.map(id => plan.proposals[id])
    costs = set.filter_map(proposal => proposal.cost)
    if costs.size < set.size { continue }
    if plan.forbids_traps
        and plan.fish.any((_, each) => gain_from(plan.plain, set, each).trap_area > 0) {
      continue
    }

    allowed.push(Tried {
      ids,
      cost: costs.sum(cost => Int(cost)),
      area: gain_from(plan.plain, set, fish).area,
    })
  }

  allowed
}

fn beats(plan: Plan, a: Tried, b: Tried) -> Bool {
  if a.area != b.area { return a.area > b.area }
  if a.cost != b.cost { return a.cost < b.cost }
  if a.ids.size != b.ids.size { return a.ids.size < b.ids.size }
  plan.proposals.keys().first_where(id => a.ids.has(id) != b.ids.has(id)) is some(id)
    and a.ids.has(id)
}

pub fn best_within(plan: Plan, sets: [Tried], budget: Int) -> Tried? {
  var best: Tried? = none
  for set in sets {
    if set.cost > budget or (best is some(other) and not beats(plan, set, other)) { continue }
    best = set
  }

  best
}
