// What the members can spend, and whether they'll accept new traps.
import ../document
import ./number_fields { NumberField }

pub view BudgetFields() {
  <div class="budget">
    <label class="amount">
      {NumberField.budget.label}
      <input
        inputmode="numeric"
        value={document.plan.budget}
        on.change={document.set_budget(value)}
      />
    </label>
    <label>
      <input
        type="checkbox"
        checked={document.plan.forbids_traps}
        on.change={document.forbid_traps(checked)}
      />
      "Strand no more young"
    </label>
  </div>
}
