// The plan, which is saved in the browser, and the changes to it that can be undone.
import storage
import extra/undo
import widgets/toasts
import ./rules/example { example_plan }
import ./rules/fish { Fish }
import ./rules/floodplain { Channel, Id, Levels, Name, Water }
import ./rules/plan { Plan }
import ./rules/proposals { Proposal, Taka }

pub const undo_steps = 200

var history = undo.History<Plan>.new(max_steps: undo_steps)

// Undo would erase what another tab has saved, so it starts over when that happens.
live store = storage.slot("plan", example_plan(), on.outside_change: @history.clear())

pub live plan = @store.value
pub live is_unreadable = @store.is_unreadable
pub live can_undo = @history.can_undo()
pub live can_redo = @history.can_redo()

// A tab that the browser has frozen doesn't hear what other tabs save.
task catch_up {
  loop {
    await Window.wait_for(["visibilitychange"])
    @store.read_again()
  }
}

// An edit is worked out from the plan on show, so it could overwrite a part of a newer one.
fn confirm_up_to_date() -> Bool {
  shown = copy @plan
  @store.read_again()
  if @plan == shown { return true }
  toasts.show("Another tab has changed the plan. Look at it, and then try again.", kind: :warning)
  false
}

fn change(make_change: pure fn(edit Plan)) {
  if not confirm_up_to_date() { return }
  before = @store.change(saved => {
    unchanged = copy saved
    make_change(edit saved)
    unchanged
  })

  if @plan != before { @history.record(before) }
}

pub fn replace_plan(other: Plan) { change(it => it = copy other) }
pub fn set_title(title: Name) { change(it => it.set_title(title)) }
pub fn set_levels(levels: Levels) { change(it => it.set_levels(levels)) }
pub fn set_budget(budget: Taka?) { change(it => it.set_budget(budget)) }
pub fn forbid_traps(is_on: Bool) { change(it => it.forbid_traps(is_on)) }
pub fn put_water(id: Id, water: Water) { change(it => it.put_water(id, water)) }
pub fn put_channel(id: Id, channel: Channel) { change(it => it.put_channel(id, channel)) }
pub fn put_fish(id: Id, fish: Fish) { change(it => it.put_fish(id, fish)) }
pub fn put_proposal(id: Id, proposal: Proposal) { change(it => it.put_proposal(id, proposal)) }
pub fn tick_only(ids: [Id]) { change(it => it.tick_only(ids)) }

pub fn remove_water(id: Id) { change(it => it.remove_water(id)) }
pub fn remove_channel(id: Id) { change(it => it.remove_channel(id)) }
pub fn remove_fish(id: Id) { change(it => it.remove_fish(id)) }
pub fn remove_proposal(id: Id) { change(it => it.remove_proposal(id)) }

pub fn undo_change() {
  if not confirm_up_to_date() { return }
  var restored = copy @plan
  if @history.undo(edit restored) { @store.set(restored) }
}

pub fn redo_change() {
  if not confirm_up_to_date() { return }
  var restored = copy @plan
  if @history.redo(edit restored) { @store.set(restored) }
}
