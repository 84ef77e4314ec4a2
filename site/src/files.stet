// Keeps a plan in a file, and puts another plan in place of the one that's open.
import browser
import json
import widgets/toasts
import ./document
import ./drawing
import ./editing
import ./rules/example { example_plan, fresh_plan }
import ./rules/plan { Plan }

pub fn download() {
  Files.download(File([json.encode(document.plan)], "{document.plan.title}.json"))
}

pub action open_file(file: File) {
  queue if running

  text = await Files.read_text(file) else ""
  plan = json.try_decode<Plan>(text) else {
    toasts.show("That file isn't a plan from this page, so nothing was changed.", kind: :error)
    return
  }

  switch_to(plan)
}

pub fn start_afresh() {
  switch_to(fresh_plan())
  editing.open_panel(:map)
  drawing.choose_tool(:wetland)
}

pub fn show_example() { switch_to(example_plan()) }

fn switch_to(plan: Plan) {
  if plan != document.plan {
    toasts.show("Opened “{plan.title}”. Undo brings back the plan before it.")
  }

  document.replace_plan(plan)
  drawing.choose_tool(:select)
  editing.deselect()
  editing.edit_proposal(none)
}
