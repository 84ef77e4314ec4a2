// What the members can spend, and the button that finds the best way to spend it.
import icons { Icon }
import ../choosing
import ../document
import ../rules/question { most_costed }
import ../rules/words { titles_of }
import ../viewing
import ./number_fields { NumberField }

pub view BudgetFields() {
  <div class="budget">
    <div class="amount">
      <NumberField
        of={:budget}
        value={document.plan.budget}
        on.change={document.set_budget(value)}
      />
    </div>
    <label>
      <input
        type="checkbox"
        checked={document.plan.forbids_traps}
        on.change={document.forbid_traps(checked)}
      />
      "Strand no more young"
    </label>
  </div>
}

pub view ChoiceButton() {
  <button on.click={choosing.find()}><Icon name={icons.scale}/>"Find the best choice"</button>
}

pub view ChoiceStatus() {
  <p class="choice-status" class.refused={choosing.obstacle is not none} role="status">
    match choosing.obstacle {
      some(
        :promised_without_cost(blank)
      ) => "Enter a cost for the promised work: {titles_of(viewing.today, blank)}."
      some(:no_budget) => "Enter a budget first."
      some(
        :too_many(costed)
      ) => "{costed} proposals have a cost, and the search can weigh at most {most_costed}. Clear some costs, or remove some proposals."
      none => if choosing.search is some(search) {
        if search.choice is none {
          "Weighing every set of proposals…"
        } else {
          <button class="link" on.click={Window.scroll_into_view("best-choice")}>
            "See the answer below"
          </button>
        }
      } else {
        "To give a proposal a cost, press its pencil."
      }
    }
  </p>
}
