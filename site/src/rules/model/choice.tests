// Compares the best choice and the next budget with the slow model.
import ../choice { choose }
import ../plan { Plan }
import ../question { question_for }
import ./draws { draw_costed_plan, draw_promised_plan }
import ./slow { Tried, allowed_sets, best_within }

// The model finds the next budget by adding a taka at a time.
fn check_choice(plan: Plan) {
  (fish, budget) = (plan.fish[1], plan.budget else panic("each drawn plan has a budget"))
  sets = allowed_sets(plan, fish)
  best = best_within(plan, sets, budget)
  choice = choose(question_for(plan, fish, :typical))
  expect choice.best.map(set => Tried { ids: set.ids, cost: set.cost, area: set.area }) == best
  expect choice.next.map(set => (set.cost, set.area))
    == List
      .filled_by(13, more => budget + more)
      .filter_map(larger => best_within(plan, sets, larger).map(set => (larger, set.area)))
      .first_where(((_, area)) => best.map(set => area > set.area) else true)
}

test "the choice and the next budget agree with the model" (seed: u64) {
  check_choice(draw_costed_plan(seed))
  check_choice(draw_promised_plan(seed))
}

test "they agree where the order settles a tie, and where the box changes the choice" {
  set_time_limit(120s)
  var ties = 0, changed = 0
  for seed in 0..300 {
    var plan = draw_costed_plan(u64(seed))
    check_choice(plan)
    (sets, budget) = (allowed_sets(plan, plan.fish[1]), plan.budget else panic("it has a budget"))
    best = best_within(plan, sets, budget) else panic("with nothing promised, there's a choice")
    if sets.count(
      set => (set.area, set.cost, set.ids.size) == (best.area, best.cost, best.ids.size)
    ) > 1 {
      ties += 1
    }

    plan.forbid_traps(false)
    if best_within(plan, allowed_sets(plan, plan.fish[1]), budget) != best { changed += 1 }
  }

  expect ties >= 3 and changed >= 3
}

test "they agree where a promise changes the choice, and where the budget or the box leaves none" {
  set_time_limit(120s)
  var changed = 0, too_dear = 0, trapped = 0
  for seed in 0..300 {
    (plan, free) = (draw_promised_plan(u64(seed)), draw_costed_plan(u64(seed)))
    check_choice(plan)
    budget = plan.budget else panic("it has a budget")
    best = best_within(plan, allowed_sets(plan, plan.fish[1]), budget)
    owed = plan.proposals.values().filter(it => it.is_promised).sum(it => Int(it.cost else 0))
    if best is none {
      if owed > budget { too_dear += 1 } else { trapped += 1 }
    } else if best != best_within(free, allowed_sets(free, free.fish[1]), budget) {
      changed += 1
    }
  }

  expect changed >= 30 and too_dear >= 30 and trapped >= 3
}
