// The set of proposals that gains the most within a budget, found by weighing every set.
import ./fish { Fish }
import ./floodplain { Floodplain, Hectares, Id }
import ./plan { Plan }
import ./proposals { Gain, Proposal, Taka, gain, total_cost }
import ./years { Year, in_year }

// Each further proposal doubles the number of sets.
pub const most_costed = 12

pub type Costed = List<Id> where it.size <= most_costed

// All that the answer depends on, which leaves out the ticks and the map's labels. `costed` has the
// proposals that have a cost, in the order that settles ties.
pub data Question {
  today: Floodplain,
  year: Year,
  fish: Fish,
  all_fish: List<Fish>,
  proposals: Map<Id, Proposal>,
  costed: Costed,
  budget: Taka,
  forbids_traps: Bool,
}

pub type Obstacle = no_budget | too_many(costed: Int)

pub fn question_for(plan: Plan, fish: Fish, year: Year) -> Question {
  budget = plan.budget else fail Obstacle.no_budget
  costed = plan.proposals.keys().filter(id => plan.proposals[id].cost is not none)
  if costed.size > most_costed { fail Obstacle.too_many(costed.size) }

  var proposals = copy plan.proposals
  for _, edit proposal in proposals { proposal.is_ticked = false }
  Question {
    today: plan.plain.unlabelled(),
    year,
    fish,
    all_fish: plan.fish.values(),
    proposals,
    costed,
    budget,
    forbids_traps: plan.forbids_traps,
  }
}

pub fn Question.proposals_in(self, ids: [Id]) -> List<Proposal> { ids.map(id => @proposals[id]) }

pub fn Question.gain_of(self, ids: [Id], fish: Fish, year: Year) -> Gain {
  gain(in_year(@today, year), @proposals_in(ids), fish)
}

// A set of proposals, with what it costs and the area that it gains.
pub data Weighed { ids: List<Id>, cost: Int, area: Hectares }

// `next` is the best set at the smallest budget that would gain more.
pub data Choice { best: Weighed, next: Weighed? }

pub fn choose(question: Question) -> Choice {
  allowed = subsets(question.costed).filter_map(ids => weigh(question, ids))
  affordable = allowed.filter(set => set.cost <= question.budget)
  best = affordable.min_by(set => rank(question, set))
    else panic("doing nothing is allowed, and costs nothing")
  better = allowed.filter(set => set.area > best.area)
  Choice { best, next: better.min_by(set => (set.cost, -set.area.units)) }
}

// The best set comes first. In the last part, having a proposal comes before lacking it.
fn rank(question: Question, set: Weighed) -> (Int, Int, Int, List<Bool>) {
  (-set.area.units, set.cost, set.ids.size, question.costed.map(id => not set.ids.has(id)))
}

fn subsets(ids: [Id]) -> List<List<Id>> {
  var sets: List<List<Id>> = [[]]
  for id in ids { sets.append(sets.map(set => set + [id])) }
  sets
}

// It's none if the set isn't allowed.
fn weigh(question: Question, ids: [Id]) -> Weighed? {
  if question.forbids_traps
      and question.all_fish.any(
        fish => not question.gain_of(ids, fish, question.year).traps.is_empty()
      ) {
    return none
  }

  area = question.gain_of(ids, question.fish, question.year).area
  Weighed { ids, cost: total_cost(question.proposals_in(ids)), area }
}
