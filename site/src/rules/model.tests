// Compares the survey, the gains, the ideas and the choice with a slow model that shares none of
// their code. The model tries every week in which the adults might spawn, and keeps a plain list of
// where the fish are.
import random
import ./calendar { Span, Week }
import ./choice { choose, question_for }
import ./draws {
  Drawn, above_low_water, draw_costed_plan, draw_floodplain, draw_promised_plan, draw_proposals,
}
import ./fates { survey }
import ./fish { Fish, GrowingWeeks }
import ./floodplain { Channel, Floodplain, Hectares, Id, Level }
import ./ideas { Idea, ideas_for }
import ./plan { Plan }
import ./proposals { Gain, Proposal, gain }
import ./reasons { explain, open_to_river }
import ./sketches { canal, levels_with, sketch, sluice, weeks }
import ./story { news, swims }
import ./words { names_of }

type Place = Int where 0 <= it <= 3
type Height = Int where 0 <= it <= 3
data Link { from: Place, to: Place, height: Height, gate_open: Span? }

fn is_within(span: Span, running_week: Int) -> Bool {
  (running_week - span.first).floor_mod(52) <= (span.last - span.first).floor_mod(52)
}

pub fn is_open(channel: Channel, plain: Floodplain, week: Int) -> Bool {
  plain.levels[(week - 1) % 52] >= channel.passable_at
    and (not channel.has_gate or channel.gate_open.any(span => is_within(span, week)))
}

fn is_river(plain: Floodplain, place: Id) -> Bool { plain.waters[place].kind is :river(_) }

fn rivers(plain: Floodplain) -> List<Id> {
  plain.waters.keys().filter(place => is_river(plain, place))
}

pub fn wetlands(plain: Floodplain) -> List<Id> {
  plain.waters.keys().filter(place => plain.waters[place].kind is :wetland(_))
}

pub fn area_in(plain: Floodplain, places: [Id]) -> Hectares {
  places.sum(place => if plain.waters[place].kind is :wetland(area) { area } else { 0 })
}

fn swim(plain: Floodplain, week: Int, edit with_fish: List<Id>) {
  open = plain.channels.values().filter(channel => is_open(channel, plain, week))
  for _ in 0..open.size {
    for channel in open {
      if with_fish.has(channel.from) == with_fish.has(channel.to) { continue }
      with_fish.push(if with_fish.has(channel.from) { channel.to } else { channel.from })
    }
  }
}

pub fn joined_to_rivers(plain: Floodplain, week: Int) -> List<Id> {
  var joined = rivers(plain)
  swim(plain, week, edit joined)
  joined
}

fn week_home(plain: Floodplain, fish: Fish, wetland: Id, spawned: Int) -> Int? {
  var with_young: List<Id> = [wetland]
  for week in spawned + fish.growing_weeks..fish.spawning.first + 52 {
    if is_within(fish.returning, week) { swim(plain, week, edit with_young) }
    if with_young.any(place => is_river(plain, place)) { return week }
  }

  none
}

// The first week in which adults are in the wetland, and the first in which any young are home.
pub fn first_weeks(plain: Floodplain, fish: Fish, wetland: Id) -> (Int?, Int?) {
  var with_adults = rivers(plain), spawned = List<Int>()
  for week in fish.spawning.first..fish.spawning.first + 52 {
    if not is_within(fish.spawning, week) { break }
    swim(plain, week, edit with_adults)
    if with_adults.has(wetland) { spawned.push(week) }
  }

  (spawned.first(), spawned.filter_map(week => week_home(plain, fish, wetland, week)).min())
}

// The wetlands that have each outcome.
pub data Outcomes { useful: List<Id> = [], stranded: List<Id> = [], unreached: List<Id> = [] }

pub fn outcomes(plain: Floodplain, fish: Fish) -> Outcomes {
  var all = Outcomes {}
  for wetland in wetlands(plain) {
    match first_weeks(plain, fish, wetland) {
      (_, some(_)) => all.useful.push(wetland)
      (some(_), none) => all.stranded.push(wetland)
      (none, none) => all.unreached.push(wetland)
    }
  }

  all
}

fn check_survey(plain: Floodplain, fish: Fish) {
  found = survey(plain, fish)
  expect found.fates.keys() == wetlands(plain)
  for wetland, fate in found.fates {
    reported: (Int?, Int?) = match fate {
      :unreached => (none, none)
      :stranded(way_in) => (way_in.week, none)
      :useful(way_in, way_home) => (way_in.week, way_home.week)
    }

    expect reported == first_weeks(plain, fish, wetland)
    if fate is :useful(_, way_home) {
      expect not way_home.route.any(crossing => is_river(plain, crossing.from))
    }
  }

  all = outcomes(plain, fish)
  expect [found.useful, found.stranded, found.unreached]
    == [all.useful, all.stranded, all.unreached].map(places => area_in(plain, places))
}

fn metres(height: Height) -> Level { Level.units(100 * height) }

fn channel_for(link: Link) -> Channel {
  Channel {
    name: "Canal",
    from: link.from,
    to: link.to,
    passable_at: metres(link.height),
    has_gate: link.gate_open is not none,
    gate_open: if link.gate_open is some(span) { [span] } else { [] },
  }
}

test "the survey agrees with the model" (
  links: [Link; 5],
  floods: [(Span, Height); 3],
  spawning: Span,
  growing_weeks: GrowingWeeks,
  returning: Span,
) {
  levels = levels_with(floods.map(((span, height)) => (span, metres(height))))
  plain = sketch([1, 2, 4], links.map(channel_for), levels)
  check_survey(plain, Fish { name: "Fish", spawning, growing_weeks, returning })
}

test "the survey agrees with the model among several rivers and junctions" (seed: u64) {
  for offset in 0..10 {
    drawn = draw_floodplain(seed +% u64(offset), flood_count: [7, 26][offset % 2])
    check_survey(drawn.plain, drawn.fish)
  }
}

test "the fish that are drawn, and the waters open to a river, agree with the model" (seed: u64) {
  Drawn { plain, floods, fish } = draw_floodplain(seed)
  found = survey(plain, fish)
  for week in floods {
    drawn = swims(plain, fish, found, week)
    expect drawn.all(each => is_open(plain.channels[each.crossing.channel], plain, week))

    // The map tells its shoals apart by these three.
    expect Set.of(drawn.map(each => (each.crossing.channel, each.crossing.to, each.is_young))).size
      == drawn.size

    expect open_to_river(plain, week) == Set.of(joined_to_rivers(plain, week))
  }
}

test "the news tells of each arrival and each return in the model's week" (seed: u64) {
  Drawn { plain, fish, .. } = draw_floodplain(seed)
  found = survey(plain, fish)
  firsts = Map.of(wetlands(plain), wetland => (wetland, first_weeks(plain, fish, wetland)))
  for week in fish.spawning.first..fish.spawning.first + 52 {
    told = news(plain, fish, found, (week - 1) % 52 + 1)
    for (opening, places) in [
      ("Fish reach", wetlands(plain).filter(wetland => firsts[wetland].0 == week)),
      (
        "Young are back in the river from",
        wetlands(plain).filter(wetland => firsts[wetland].1 == week),
      ),
    ] {
      expect told.filter(sentence => sentence.starts_with(opening))
        == if places.is_empty() { [] } else { ["{opening} {names_of(plain, places)}."] }
    }
  }
}

// Clearing some other channel may help too, by getting the adults to one of these before it shuts.
test "the reason for a miss names channels that the adults come to and can't cross" (seed: u64) {
  Drawn { plain, fish, .. } = draw_floodplain(seed)
  found = survey(plain, fish)
  cleared = changed_by(plain, plain.channels.keys().flat_map(channel => [
    Proposal { channel, work: :dig(0) },
    Proposal { channel, work: :open_gate([weeks(1, 52)]) },
  ]))

  for wetland in outcomes(plain, fish).unreached {
    reason = explain(plain, fish, found, wetland)
    named = plain.channels.values().filter(channel => reason.contains("{channel.name} "))
    expect named.is_empty() == (first_weeks(cleared, fish, wetland).0 is none)
    for channel in named {
      expect [channel.from, channel.to].count(end => first_weeks(plain, fish, end).0 is none) == 1
    }
  }
}

pub fn changed_by(plain: Floodplain, proposals: [Proposal]) -> Floodplain {
  var changed = copy plain
  for proposal in proposals {
    edit channel = changed.channels[proposal.channel]
    match proposal.work {
      :dig(level) => if level < channel.passable_at { channel.passable_at = level }
      :open_gate(spans) => channel.gate_open.extend(spans)
    }
  }

  changed
}

pub fn gain_from(plain: Floodplain, proposals: [Proposal], fish: Fish) -> Gain {
  (was, now) = (outcomes(plain, fish), outcomes(changed_by(plain, proposals), fish))
  won = now.useful.filter(wetland => not was.useful.has(wetland))
  traps = now.stranded.filter(wetland => was.unreached.has(wetland))
  Gain { won, area: area_in(plain, won), traps, trap_area: area_in(plain, traps) }
}

// Only about one draw in fourteen makes a trap, so each run has several.
test "a gain agrees with the model" (seed: u64) {
  for offset in 0..5 {
    drawn = draw_floodplain(seed +% u64(offset))
    proposals = draw_proposals(seed +% u64(offset), drawn)
    expect gain(drawn.plain, proposals, drawn.fish) == gain_from(drawn.plain, proposals, drawn.fish)
  }
}

// Tries every centimetre, from the channel's own level down to below the lowest water.
fn best_digging(plain: Floodplain, channel: Id, fish: Fish) -> Idea? {
  var best: Idea? = none
  for centimetres in reverse -2..=10 {
    proposal = Proposal { channel, work: :dig(above_low_water(centimetres)) }
    gained = gain_from(plain, [proposal], fish)
    if gained.area > (best?.gained.area else 0) { best = Idea { proposal, gained } }
  }

  best
}

test "an idea for digging is the best of every level" (seed: u64) {
  drawn = draw_floodplain(seed)
  for id in drawn.plain.channels.keys() {
    offered = ideas_for(drawn.plain, id, drawn.fish).filter(idea => idea.proposal.work is :dig(_))
    expect offered.size <= 1 and offered.first() == best_digging(drawn.plain, id, drawn.fish)
  }
}

fn useful_with(plain: Floodplain, id: Id, extra: [Week], fish: Fish) -> Hectares {
  var opened = copy plain
  for week in extra { opened.channels[id].gate_open.push(weeks(week, week)) }
  area_in(plain, outcomes(opened, fish).useful)
}

// Tries every choice of the floods, of any size. No channel is passable in any other week.
fn best_weeks(plain: Floodplain, id: Id, floods: [Week], fish: Fish) -> List<Week> {
  var choices: List<List<Week>> = [[]]
  for week in floods { choices.append(choices.map(choice => choice + [week])) }

  // The fewest come first, then the one whose last week is soonest, then the week before that.
  choices.sort_by(
    choice => (
      choice.size,
      choice.reversed().map(week => (week - fish.spawning.first).floor_mod(52)),
    )
  )
  most = useful_with(plain, id, List.filled_by(52, i => i + 1), fish)
  choices.first_where(choice => useful_with(plain, id, choice, fish) == most)
    else panic("the floods are all the weeks that matter")
}

// A year that has seven weeks of flood, among which the seasons begin and end. Weeks that are drawn
// from the whole year seldom leave a gate anything to gain.
fn draw_year(seed: u64) -> (Floodplain, List<Week>, Fish) {
  var rng = random.new(seed)
  (start, gap) = (rng.below(52), 1 + rng.below(8))
  floods: List<Week> = List.filled_by(7, i => (start + i * gap) % 52 + 1)
  levels = levels_with(floods.map(week => (weeks(week, week), metres(2 + rng.below(2)))))

  var channels = List<Channel>()
  for to in [1, 2, 3, 1 + rng.below(3)] {
    (from, level) = (rng.below(to), metres(2 + rng.below(2)))
    usual = floods.filter(_ => rng.below(4) == 0).map(week => weeks(week, week))
    channels.push(
      if rng.below(2) == 0 { canal(from, to, level) } else { sluice(to, from, level, usual) }
    )
  }

  fish = Fish {
    name: "Fish",
    spawning: weeks(floods[0], floods[rng.below(7)]),
    growing_weeks: gap * (1 + rng.below(3)),
    returning: weeks(floods[rng.below(7)], floods[6 - rng.below(3)]),
  }

  (sketch([1, 2, 4], channels, levels), floods, fish)
}

fn check_gates(plain: Floodplain, floods: [Week], fish: Fish) {
  for id in plain.channels.keys() {
    var offered = List<Week>()
    for idea in ideas_for(plain, id, fish) {
      :open_gate(spans) = idea.proposal.work else continue
      for week in 1..=52 {
        if spans.any(span => is_within(span, week)) { offered.push(week) }
      }

      expect idea.gained.area
        == useful_with(plain, id, floods, fish) - useful_with(plain, id, [], fish)
    }

    expect offered == best_weeks(plain, id, floods, fish).sorted()
  }
}

// Few years offer a choice between one week and two, so each run draws many.
test "a gate's idea is the best of every choice of weeks" (seed: u64) {
  for offset in 0..20 {
    (plain, floods, fish) = draw_year(seed +% u64(offset))
    check_gates(plain, floods, fish)
  }
}

test "a gate's idea is the best among several rivers and junctions too" (seed: u64) {
  drawn = draw_floodplain(seed)
  check_gates(drawn.plain, drawn.floods, drawn.fish)
}

// The comparisons would say little if the drawn fish seldom got anywhere, or always did.
test "each outcome is common in the drawn floodplains" {
  all = List
    .filled_by(100, seed => draw_floodplain(u64(seed)))
    .map(drawn => outcomes(drawn.plain, drawn.fish))
  expect all.count(each => not each.useful.is_empty()) >= 30
  expect all.count(each => not each.stranded.is_empty()) >= 30
  expect all.count(each => not each.unreached.is_empty()) >= 30
}

test "gains, traps and ideas for digging turn up in them too" {
  var gains = 0, traps = 0, digs = 0
  for seed in 0..100 {
    drawn = draw_floodplain(u64(seed))
    gained = gain_from(drawn.plain, draw_proposals(u64(seed), drawn), drawn.fish)
    if gained.area > 0 { gains += 1 }
    if gained.trap_area > 0 { traps += 1 }
    if drawn.plain.channels.any((id, _) => best_digging(drawn.plain, id, drawn.fish) is not none) {
      digs += 1
    }
  }

  expect gains >= 10 and traps >= 5 and digs >= 30
}

data Tried { ids: List<Id>, cost: Int, area: Hectares }

fn allowed_sets(plan: Plan, fish: Fish) -> List<Tried> {
  var allowed = List<Tried>()
  for bits in 0..1 << plan.proposals.size {
    var ids = List<Id>()
    for at, id in plan.proposals.keys() {
      if (bits >> at) % 2 == 1 { ids.push(id) }
    }

    if plan.proposals.any((id, proposal) => proposal.is_promised and not ids.has(id)) { continue }
    set = ids.map(id => plan.proposals[id])
    costs = set.filter_map(proposal => proposal.cost)
    if costs.size < set.size { continue }
    if plan.forbids_traps
        and plan.fish.any((_, each) => gain_from(plan.plain, set, each).trap_area > 0) {
      continue
    }

    allowed.push(Tried {
      ids,
      cost: costs.sum(cost => Int(cost)),
      area: gain_from(plan.plain, set, fish).area,
    })
  }

  allowed
}

fn beats(plan: Plan, a: Tried, b: Tried) -> Bool {
  if a.area != b.area { return a.area > b.area }
  if a.cost != b.cost { return a.cost < b.cost }
  if a.ids.size != b.ids.size { return a.ids.size < b.ids.size }
  plan.proposals.keys().first_where(id => a.ids.has(id) != b.ids.has(id)) is some(id)
    and a.ids.has(id)
}

fn best_within(plan: Plan, sets: [Tried], budget: Int) -> Tried? {
  var best: Tried? = none
  for set in sets {
    if set.cost > budget or (best is some(other) and not beats(plan, set, other)) { continue }
    best = set
  }

  best
}

// The model finds the next budget by adding a taka at a time.
fn check_choice(plan: Plan) {
  (fish, budget) = (plan.fish[1], plan.budget else panic("each drawn plan has a budget"))
  sets = allowed_sets(plan, fish)
  best = best_within(plan, sets, budget)
  choice = choose(question_for(plan, fish, :typical))
  expect choice.best.map(set => Tried { ids: set.ids, cost: set.cost, area: set.area }) == best
  expect choice.next.map(set => (set.cost, set.area))
    == List
      .filled_by(13, more => budget + more)
      .filter_map(larger => best_within(plan, sets, larger).map(set => (larger, set.area)))
      .first_where(((_, area)) => best.map(set => area > set.area) else true)
}

test "the choice and the next budget agree with the model" (seed: u64) {
  check_choice(draw_costed_plan(seed))
  check_choice(draw_promised_plan(seed))
}

test "they agree where the order settles a tie, and where the box changes the choice" {
  set_time_limit(120s)
  var ties = 0, changed = 0
  for seed in 0..300 {
    var plan = draw_costed_plan(u64(seed))
    check_choice(plan)
    (sets, budget) = (allowed_sets(plan, plan.fish[1]), plan.budget else panic("it has a budget"))
    best = best_within(plan, sets, budget) else panic("with nothing promised, there's a choice")
    if sets.count(
      set => (set.area, set.cost, set.ids.size) == (best.area, best.cost, best.ids.size)
    ) > 1 {
      ties += 1
    }

    plan.forbid_traps(false)
    if best_within(plan, allowed_sets(plan, plan.fish[1]), budget) != best { changed += 1 }
  }

  expect ties >= 3 and changed >= 3
}

test "they agree where a promise changes the choice, and where the budget or the box leaves none" {
  set_time_limit(120s)
  var changed = 0, too_dear = 0, trapped = 0
  for seed in 0..300 {
    (plan, free) = (draw_promised_plan(u64(seed)), draw_costed_plan(u64(seed)))
    check_choice(plan)
    budget = plan.budget else panic("it has a budget")
    best = best_within(plan, allowed_sets(plan, plan.fish[1]), budget)
    owed = plan.proposals.values().filter(it => it.is_promised).sum(it => Int(it.cost else 0))
    if best is none {
      if owed > budget { too_dear += 1 } else { trapped += 1 }
    } else if best != best_within(free, allowed_sets(free, free.fish[1]), budget) {
      changed += 1
    }
  }

  expect changed >= 30 and too_dear >= 30 and trapped >= 3
}
