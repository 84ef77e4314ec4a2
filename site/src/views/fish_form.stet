// The seasons of the fish that's on show.
import icons { Icon }
import ../document
import ../rules/example { monsoon_fish }
import ../rules/fish { Fish }
import ../rules/floodplain { Id }
import ../rules/plan { unused_id }
import ../rules/words { unused_name }
import ../viewing
import ./number_fields { NumberField }
import ./week_fields { SpanField }

fn add_fish() {
  id = unused_id(document.plan.fish)
  name = unused_name("New fish", document.plan.fish.values().map(fish => fish.name))
  document.put_fish(id, monsoon_fish(name))
  viewing.choose_fish(id)
}

pub view FishPanel() {
  if viewing.fish_id is some(id) and viewing.fish is some(fish) {
    <FishForm key={id} id={id} fish={fish}/>
  }
  <div class="row">
    <button on.click={add_fish()}><Icon name={icons.plus}/>"Add a fish"</button>
    if viewing.fish_id is some(id) {
      <button class="ghost danger end" on.click={document.remove_fish(id)}>
        <Icon name={icons.trash_2}/>"Remove this fish"
      </button>
    }
  </div>
}

view FishForm(id: Id, fish: Fish) {
  fn save(changed: Fish) { document.put_fish(id, changed) }

  <label>"Name" <input value={fish.name} on.change={save(Fish { ..fish, name: value })}/></label>
  <h3>"Adults leave the river to spawn"</h3>
  <SpanField
    label="Spawning run"
    span={fish.spawning}
    on.change={save(Fish { ..fish, spawning: value })}
  />
  <NumberField
    of={:growing_weeks}
    value={fish.growing_weeks}
    on.change={save(Fish { ..fish, growing_weeks: value })}
  />
  <p class="muted">"They're counted from the week that the adults arrive."</p>
  <h3>"The young return to the river"</h3>
  <SpanField
    label="Return"
    span={fish.returning}
    on.change={save(Fish { ..fish, returning: value })}
  />
  <p class="muted">"A season may run over New Year. To change another fish, choose it above."</p>
}
