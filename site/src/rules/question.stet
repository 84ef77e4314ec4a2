// What the search for the best choice is asked, and why a plan may not be ready for it.
import ./fish { Fish }
import ./floodplain { Floodplain, Id }
import ./plan { Plan }
import ./proposals { Gain, Proposal, Taka, gain }
import ./years { Year, in_year }

// Each further proposal doubles the number of sets.
pub const most_costed = 12

pub type Costed = List<Id> where it.size <= most_costed

// All that the answer depends on, which leaves out the ticks and the map's labels. `costed` has the
// proposals that have a cost, in the order that settles ties.
pub type Question {
  pub readonly today: Floodplain,
  pub readonly year: Year,
  pub readonly fish: Fish,
  pub readonly all_fish: List<Fish>,
  pub readonly proposals: Map<Id, Proposal>,
  pub readonly costed: Costed,
  pub readonly budget: Taka,
  pub readonly forbids_traps: Bool,
}
  claim @costed.all_distinct(id => id)
  claim every id in @costed {
    @proposals.get(id) is some(proposal) and proposal.cost is not none
  }

pub type Obstacle = promised_without_cost(List<Proposal>) | no_budget | too_many(costed: Int)

// The question is about this plan, whatever is ticked in it.
pub spec fn is_about(question: Question, plan: Plan) -> Bool {
  identical(question.today, plan.plain.unlabelled())
    and question.all_fish == plan.fish.values()
    and question.costed == plan.proposals.keys().filter(id => plan.proposals[id].cost is not none)
    and (every id, proposal in plan.proposals {
      question.proposals.get(id) == Proposal { ..proposal, is_ticked: false }
    })
    and promises_have_costs(plan)
    and plan.budget == question.budget
    and plan.forbids_traps == question.forbids_traps
}

spec fn promises_have_costs(plan: Plan) -> Bool {
  every _, proposal in plan.proposals {
    if proposal.is_promised { proposal.cost is not none }
  }
}

pub fn question_for(plan: Plan, fish: Fish, year: Year) -> Question {
  claim succeeds
    == (plan.budget is not none
      and promises_have_costs(plan)
      and plan.proposals.keys().count(id => plan.proposals[id].cost is not none) <= 12)
  claim if succeeds {
    is_about(result, plan) and result.fish == fish and result.year == year
  }

  blank = plan.proposals.values().filter(proposal => proposal.is_promised and proposal.cost is none)
  if not blank.is_empty() { fail Obstacle.promised_without_cost(blank) }
  budget = plan.budget else fail Obstacle.no_budget
  costed = plan.proposals.keys().filter(id => plan.proposals[id].cost is not none)
  if costed.size > most_costed { fail Obstacle.too_many(costed.size) }

  var proposals = copy plan.proposals
  for _, edit proposal in proposals { proposal.is_ticked = false }
  Question {
    today: plan.plain.unlabelled(),
    year,
    fish,
    all_fish: plan.fish.values(),
    proposals,
    costed,
    budget,
    forbids_traps: plan.forbids_traps,
  }
}

pub fn Question.promised(self) -> List<Id> { @costed.filter(id => @proposals[id].is_promised) }

pub fn Question.proposals_in(self, ids: [Id]) -> List<Proposal> {
  claim every id in @costed {
    if ids.has(id) { result.has(@proposals[id]) }
  }

  claim every proposal in result {
    any id in @costed { ids.has(id) and @proposals[id] == proposal }
  }

  @costed.filter(id => ids.has(id)).map(id => @proposals[id])
}

pub fn Question.gain_of(self, ids: [Id], fish: Fish, year: Year) -> Gain {
  gain(in_year(@today, year), @proposals_in(ids), fish)
}
