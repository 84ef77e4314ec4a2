// The lemmas about the empty set, about the promised proposals alone, and about ticking a set.
part of choice

proof fn doing_nothing_is_allowed(question: Question) {
  claim is_set(question, []) == question.promised().is_empty()
  claim cost_of(question, []) == 0
  claim if carry_out(before(question), question.proposals_in([])) returns _ {
    is_allowed(question, []) and area_of(question, []) == 0
  }

  prove question.proposals_in([]).is_empty()

  if carry_out(before(question), question.proposals_in([])) returns unchanged {
    have_the_same_outcomes(before(question), unchanged, question.fish)
    prove every fish in question.all_fish {
      not lures_into_trap(before(question), unchanged, fish)
    } by {
      have_the_same_outcomes(before(question), unchanged, fish)
    }
  }
}

proof fn promised_work_is_the_least(question: Question, ids: List<Id>) {
  require keeps_promises(question, ids)

  spec promised = question.promised()
  claim is_set(question, promised) and cost_of(question, promised) <= cost_of(question, ids)
  claim ids.size > promised.size or ids.all(id => promised.has(id))
  claim if carry_out(before(question), question.proposals_in(promised)) returns _ {
    area_of(question, promised) >= 0
  }

  pigeonhole(promised, id => id, ids)
  if carry_out(before(question), question.proposals_in(promised)) returns changed {
    keeps_every_wetland(before(question), changed, question.fish)
  }
}

proof fn ticks_the_same_work(question: Question, plan: Plan, ids: List<Id>, ticked: Plan) {
  require is_about(question, plan) and has_just_these_ticked(plan, ids, ticked)
  require ids.all(id => question.costed.has(id))
  claim is_together([], question.proposals_in(ids), ticked.ticked())

  prove every id in ids {
    plan.proposals.has(id)
      and ticked.proposals.get(id) == Proposal { ..question.proposals[id], is_ticked: true }
  }

  prove every proposal in question.proposals_in(ids) {
    ticked.ticked().has(Proposal { ..proposal, is_ticked: true })
  }

  prove every _, proposal in ticked.proposals {
    if proposal.is_ticked {
      question.proposals_in(ids).has(Proposal { ..proposal, is_ticked: false })
    }
  }
}
