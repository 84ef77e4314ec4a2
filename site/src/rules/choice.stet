// The set of proposals that keeps every promise and gains the most within a budget, found by
// weighing every such set.
import ./deadlines { has_new_trap, lures_into_trap, quick_useful_area }
import ./fates { total_useful }
import ./floodplain { Floodplain, Hectares, Id }
import ./proposals { carry_out, total_cost }
import ./question { Question }
import ./years { in_year }

part proofs/choice

// A set of proposals, with what it costs and the area that it gains.
pub data Weighed { ids: List<Id>, cost: Int, area: Hectares }

// `best` is none if the promises can't be kept within the budget, or without a forbidden trap.
// `next` is the best set at the smallest budget that would gain more, or would allow a choice at
// all.
pub data Choice { best: Weighed?, next: Weighed? }

spec fn keeps_promises(question: Question, ids: [Id]) -> Bool {
  every id in question.costed {
    if question.proposals[id].is_promised { ids.has(id) }
  }
}

// The promised proposals and any of the other costed ones, each once, in the order of the list.
spec fn is_set(question: Question, ids: [Id]) -> Bool {
  ids == question.costed.filter(id => ids.has(id)) and keeps_promises(question, ids)
}

spec fn before(question: Question) -> Floodplain { in_year(question.today, question.year) }

spec fn after(question: Question, ids: List<Id>) -> Floodplain {
  carry_out(before(question), question.proposals_in(ids))
}

spec fn cost_of(question: Question, ids: List<Id>) -> Int {
  question.proposals_in(ids).sum(proposal => proposal.cost else 0)
}

spec fn area_of(question: Question, ids: List<Id>) -> Hectares {
  total_useful(after(question, ids), question.fish) - total_useful(before(question), question.fish)
}

// With "Strand no more young" on, the set lures no fish into a new trap.
spec fn is_allowed(question: Question, ids: List<Id>) -> Bool {
  not question.forbids_traps
    or (every fish in question.all_fish {
      not lures_into_trap(before(question), after(question, ids), fish)
    })
}

spec fn is_weighed_truly(question: Question, set: Weighed) -> Bool {
  (every id in set.ids { question.costed.has(id) })
    and keeps_promises(question, set.ids)
    and set.cost == cost_of(question, set.ids)
    and set.area == area_of(question, set.ids)
}

pub fn choose(question: Question) -> Choice {
  claim if result.best is some(best) {
    is_weighed_truly(question, best)
      and is_allowed(question, best.ids)
      and best.cost <= question.budget
  }

  claim if question.promised().is_empty() {
    result.best is some(best) and best.ids.is_empty() == (best.area == 0)
  }

  // Nothing is added to the promised work for no gain, unless that work isn't allowed by itself.
  claim if result.best is some(best)
      and best.area == 0
      and is_allowed(question, question.promised()) {
    best.ids.all(id => question.promised().has(id))
  }

  // If an allowed set is within the budget, there's a choice. That set doesn't gain more, or as
  // much for less money or with fewer proposals.
  claim every ids: List<Id> {
    if is_set(question, ids)
        and is_allowed(question, ids)
        and cost_of(question, ids) <= question.budget {
      result.best is some(best)
        and (area_of(question, ids) < best.area
          or (area_of(question, ids) == best.area
            and (best.cost, best.ids.size) <= (cost_of(question, ids), ids.size)))
    }
  }

  // The next budget does better. No smaller one does, and nothing gains more for the same money.
  claim if result.next is some(next) {
    is_weighed_truly(question, next)
      and is_allowed(question, next.ids)
      and improves_on(result.best, next.area)
  }

  claim every ids: List<Id> {
    if is_set(question, ids)
        and is_allowed(question, ids)
        and improves_on(result.best, area_of(question, ids)) {
      result.next is some(next)
        and (next.cost < cost_of(question, ids)
          or (next.cost == cost_of(question, ids) and next.area >= area_of(question, ids)))
    }
  }

  proof doing_nothing_is_allowed(question)
  sets = weigh_every_set(question)
  best = best_affordable(question, sets)
  proof if best is some(set) { promised_work_is_the_least(question, set.ids) }
  Choice { best, next: cheapest_above(question, sets, best) }
}

// Any set is better than having no choice.
spec fn improves_on(best: Weighed?, area: Hectares) -> Bool {
  if best is some(set) { area > set.area }
}

// Looking for traps is slow, so these two sort the sets, and stop at the first that's allowed.
fn best_affordable(question: Question, sets: [Weighed]) -> Weighed? {
  claim if result is some(best) {
    sets.has(best) and best.cost <= question.budget and is_allowed(question, best.ids)
  }

  claim every set in sets {
    if set.cost <= question.budget and is_allowed(question, set.ids) {
      result is some(best)
        and (set.area < best.area
          or (set.area == best.area and (best.cost, best.ids.size) <= (set.cost, set.ids.size)))
    }
  }

  // The first sort settles the second's ties. In it, having a proposal comes before lacking it.
  sets
    .filter(set => set.cost <= question.budget)
    .sorted_by(set => question.costed.map(id => not set.ids.has(id)))
    .sorted_by(set => (-set.area.units, set.cost, set.ids.size))
    .first_where(set => allows(question, set.ids))
}

fn cheapest_above(question: Question, sets: [Weighed], best: Weighed?) -> Weighed? {
  claim if result is some(next) {
    sets.has(next) and improves_on(best, next.area) and is_allowed(question, next.ids)
  }

  claim every set in sets {
    if set.cost > question.budget
        and improves_on(best, set.area)
        and is_allowed(question, set.ids) {
      result is some(next)
        and (next.cost < set.cost or (next.cost == set.cost and next.area >= set.area))
    }
  }

  sets
    .filter(set => set.cost > question.budget and (best.map(it => set.area > it.area) else true))
    .sorted_by(set => (set.cost, -set.area.units))
    .first_where(set => allows(question, set.ids))
}

fn subsets(ids: [Id]) -> List<List<Id>> {
  claim every set in result { set.all(id => ids.has(id)) }
  claim every set: List<Id> { result.has(ids.filter(id => set.has(id))) }

  var sets: List<List<Id>> = [[]]
  for at, id in ids {
    // Every choice among the earlier ids is there, and each is now kept with and without this one.
    invariant every set: List<Id> { sets.has(ids[..at].filter(other => set.has(other))) }

    sets.append(sets.map(set => set + [id]))
  }

  sets
}

fn weigh_every_set(question: Question) -> List<Weighed> {
  claim every set in result { is_weighed_truly(question, set) }
  claim every set in result {
    carry_out(before(question), question.proposals_in(set.ids)) returns _
  }

  claim every ids: List<Id> {
    if is_set(question, ids) {
      any set in result { set.ids == ids }
    }
  }

  plain = in_year(question.today, question.year)
  useful_today = quick_useful_area(plain, question.fish)
  promised = question.promised()
  subsets(question.costed).filter(ids => promised.all(id => ids.has(id))).map(ids => {
    proposals = question.proposals_in(ids)
    useful = quick_useful_area(carry_out(plain, proposals), question.fish)
    Weighed { ids, cost: total_cost(proposals), area: useful - useful_today }
  })
}

fn allows(question: Question, ids: List<Id>) -> Bool {
  claim result == is_allowed(question, ids)

  if not question.forbids_traps { return true }
  plain = in_year(question.today, question.year)
  changed = carry_out(plain, question.proposals_in(ids))
  not question.all_fish.any(fish => has_new_trap(plain, changed, fish))
}
