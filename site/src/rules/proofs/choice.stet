// Why the choice keeps every promise and gains what the page then shows, and the lemmas that the
// search needs.
part of choice

import ../fates { survey }
import ../fish { Fish }
import ../plan { Plan, has_just_these_ticked }
import ../proposals { Proposal }
import ../question { is_about }
import ../showing { as_shown, gains_match_the_table, is_the_difference, is_together }
import ../years { Year }
import ./likeness { have_the_same_outcomes, keeps_every_wetland }

// No village loses what it was promised, and nothing else is taken to be promised.
// README.md relies on this, under "Promises".
pub proof fn no_promise_is_left_out(question: Question, plan: Plan) {
  require is_about(question, plan)
  claim if choose(question) returns choice and choice.best is some(best) {
    every id, proposal in plan.proposals {
      if proposal.is_promised { best.ids.has(id) }
    }
  }

  claim every id: Id {
    question.promised().has(id)
      == (plan.proposals.get(id) is some(proposal) and proposal.is_promised)
  }
}

// Each gain and warning in the answer is just what ticking that set does to the table of wetlands.
// README.md relies on this, under "Tick these".
pub proof fn ticking_shows_the_gain(
  question: Question,
  plan: Plan,
  ids: List<Id>,
  ticked: Plan,
  fish: Fish,
  year: Year,
) {
  require is_about(question, plan)
    and ids.all(id => question.costed.has(id))
    and has_just_these_ticked(plan, ids, ticked)
  claim is_the_difference(
    plan.plain,
    question.gain_of(ids, fish, year),
    survey(as_shown(plan.plain, year, []), fish),
    survey(as_shown(ticked.plain, year, ticked.ticked()), fish),
  )

  ticks_the_same_work(question, plan, ids, ticked)
  gains_match_the_table(plan.plain, year, fish, [], question.proposals_in(ids), ticked.ticked())
}

// The search judges a set by the same gain and warnings that the page gives for it.
// README.md relies on this, under "The best choice".
pub proof fn is_judged_as_shown(question: Question, ids: List<Id>, fish: Fish) {
  claim if question.gain_of(ids, question.fish, question.year) returns gained {
    gained.area == area_of(question, ids)
  }

  claim if question.gain_of(ids, fish, question.year) returns gained {
    gained.traps.is_empty() == not lures_into_trap(before(question), after(question, ids), fish)
  }
}

proof fn doing_nothing_is_allowed(question: Question) {
  claim is_set(question, []) == question.promised().is_empty()
  claim cost_of(question, []) == 0
  claim if carry_out(before(question), question.proposals_in([])) returns _ {
    is_allowed(question, []) and area_of(question, []) == 0
  }

  prove question.proposals_in([]).is_empty()

  if carry_out(before(question), question.proposals_in([])) returns unchanged {
    have_the_same_outcomes(before(question), unchanged, question.fish)
    prove every fish in question.all_fish {
      not lures_into_trap(before(question), unchanged, fish)
    } by {
      have_the_same_outcomes(before(question), unchanged, fish)
    }
  }
}

proof fn promised_work_is_the_least(question: Question, ids: List<Id>) {
  require keeps_promises(question, ids)

  spec promised = question.promised()
  claim is_set(question, promised) and cost_of(question, promised) <= cost_of(question, ids)
  claim ids.size > promised.size or ids.all(id => promised.has(id))
  claim if carry_out(before(question), question.proposals_in(promised)) returns _ {
    area_of(question, promised) >= 0
  }

  pigeonhole(promised, id => id, ids)
  if carry_out(before(question), question.proposals_in(promised)) returns changed {
    keeps_every_wetland(before(question), changed, question.fish)
  }
}

proof fn ticks_the_same_work(question: Question, plan: Plan, ids: List<Id>, ticked: Plan) {
  require is_about(question, plan) and has_just_these_ticked(plan, ids, ticked)
  require ids.all(id => question.costed.has(id))
  claim is_together([], question.proposals_in(ids), ticked.ticked())

  prove every id in ids {
    plan.proposals.has(id)
      and ticked.proposals.get(id) == Proposal { ..question.proposals[id], is_ticked: true }
  }

  prove every proposal in question.proposals_in(ids) {
    ticked.ticked().has(Proposal { ..proposal, is_ticked: true })
  }

  prove every _, proposal in ticked.proposals {
    if proposal.is_ticked {
      question.proposals_in(ids).has(Proposal { ..proposal, is_ticked: false })
    }
  }
}
