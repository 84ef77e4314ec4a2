// Keeps a plan in a file, and puts another plan in place of the one that's open.
import browser
import json
import widgets/dialog
import widgets/toasts
import ./document
import ./drawing
import ./editing
import ./rules/example { example_plan, fresh_plan }
import ./rules/plan { Plan }

pub fn download() {
  Files.download(File([json.encode(document.plan)], "{document.plan.title}.json"))
}

pub action open_file(file: File) {
  queue if running

  text = await Files.read_text(file) else ""
  plan = json.decode<Plan>(text) catch problem {
    toasts.show(explain(problem), kind: :error)
    return
  }

  _ = await switch_to(plan)
}

fn explain(problem: json.Error) -> Text {
  if problem.path == "budget" or problem.path.ends_with(".cost") {
    "That file has a cost or a budget that isn't whole taka from 0 to 1,000,000,000, or blank, so nothing was changed."
  } else {
    "That file isn't a plan from this page, so nothing was changed."
  }
}

pub action start_afresh() {
  skip if running

  if not await switch_to(fresh_plan()) { return }
  editing.open_panel(:map)
  drawing.choose_tool(:wetland)
  toasts.show(
    "The river's levels and the boal's seasons are made up. Enter your own under Levels and Fish.",
    duration: 10s,
  )
}

pub action show_example() {
  skip if running

  _ = await switch_to(example_plan())
}

// The browser keeps only one plan, so this asks before it replaces one that someone has worked on.
fn switch_to(plan: Plan) -> Bool {
  if not [plan, example_plan(), fresh_plan()].has(document.plan) {
    detail = "To keep it, save it to a file first. Undo goes back only {document.undo_steps} changes, and none once you leave or reload this page, or change the plan in another tab."
    if not await dialog.confirm(
      "Replace “{document.plan.title}”?",
      detail: detail,
      accept: "Replace",
    ) {
      return false
    }
  }

  document.replace_plan(plan)
  if document.plan != plan { return false }
  drawing.choose_tool(:select)
  editing.deselect()
  editing.edit_proposal(none)
  true
}
