// The set of proposals that gains the most within a budget, found by weighing every set.
import ./deadlines { has_new_trap, quick_useful_area }
import ./fish { Fish }
import ./floodplain { Floodplain, Hectares, Id }
import ./plan { Plan }
import ./proposals { Gain, Proposal, Taka, carry_out, gain, total_cost }
import ./years { Year, in_year }

// Each further proposal doubles the number of sets.
pub const most_costed = 12

pub type Costed = List<Id> where it.size <= most_costed

// All that the answer depends on, which leaves out the ticks and the map's labels. `costed` has the
// proposals that have a cost, in the order that settles ties.
pub data Question {
  today: Floodplain,
  year: Year,
  fish: Fish,
  all_fish: List<Fish>,
  proposals: Map<Id, Proposal>,
  costed: Costed,
  budget: Taka,
  forbids_traps: Bool,
}

pub type Obstacle = no_budget | too_many(costed: Int)

pub fn question_for(plan: Plan, fish: Fish, year: Year) -> Question {
  budget = plan.budget else fail Obstacle.no_budget
  costed = plan.proposals.keys().filter(id => plan.proposals[id].cost is not none)
  if costed.size > most_costed { fail Obstacle.too_many(costed.size) }

  var proposals = copy plan.proposals
  for _, edit proposal in proposals { proposal.is_ticked = false }
  Question {
    today: plan.plain.unlabelled(),
    year,
    fish,
    all_fish: plan.fish.values(),
    proposals,
    costed,
    budget,
    forbids_traps: plan.forbids_traps,
  }
}

pub fn Question.proposals_in(self, ids: [Id]) -> List<Proposal> { ids.map(id => @proposals[id]) }

pub fn Question.gain_of(self, ids: [Id], fish: Fish, year: Year) -> Gain {
  gain(in_year(@today, year), @proposals_in(ids), fish)
}

// A set of proposals, with what it costs and the area that it gains.
pub data Weighed { ids: List<Id>, cost: Int, area: Hectares }

// `next` is the best set at the smallest budget that would gain more.
pub data Choice { best: Weighed, next: Weighed? }

pub fn choose(question: Question) -> Choice {
  sets = weigh_every_set(question)

  // Looking for traps is slow, so it stops at the first set that has none.
  affordable = sets.filter(set => set.cost <= question.budget).sorted_by(set => rank(question, set))
  best = affordable.first_where(set => allows(question, set.ids))
    else panic("doing nothing is allowed, and costs nothing")

  better = sets
    .filter(set => set.cost > question.budget and set.area > best.area)
    .sorted_by(set => (set.cost, -set.area.units))
  Choice { best, next: better.first_where(set => allows(question, set.ids)) }
}

// The best set comes first. In the last part, having a proposal comes before lacking it.
fn rank(question: Question, set: Weighed) -> (Int, Int, Int, List<Bool>) {
  (-set.area.units, set.cost, set.ids.size, question.costed.map(id => not set.ids.has(id)))
}

fn subsets(ids: [Id]) -> List<List<Id>> {
  var sets: List<List<Id>> = [[]]
  for id in ids { sets.append(sets.map(set => set + [id])) }
  sets
}

fn weigh_every_set(question: Question) -> List<Weighed> {
  plain = in_year(question.today, question.year)
  useful_today = quick_useful_area(plain, question.fish)
  subsets(question.costed).map(ids => {
    proposals = question.proposals_in(ids)
    useful = quick_useful_area(carry_out(plain, proposals), question.fish)
    Weighed { ids, cost: total_cost(proposals), area: useful - useful_today }
  })
}

fn allows(question: Question, ids: [Id]) -> Bool {
  if not question.forbids_traps { return true }
  plain = in_year(question.today, question.year)
  after = carry_out(plain, question.proposals_in(ids))
  not question.all_fish.any(fish => has_new_trap(plain, after, fish))
}
