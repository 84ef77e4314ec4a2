// The details of the water body or the channel that's selected.
import icons { Icon }
import ../document
import ../editing
import ../rules/calendar { spans_where }
import ../rules/floodplain { Channel, Course, Id, Water }
import ../rules/reasons { explain }
import ../rules/words { kind_name, weeks_named }
import ../viewing
import ./number_fields { NumberField }
import ./proposal_forms { ProposeButtons }
import ./week_fields { PeriodsField }

pub view Inspector() {
  match editing.selection {
    some(:water(id)) => if viewing.today.waters.get(id) is some(water) {
      <WaterForm key={id} id={id} water={water}/>
    }
    some(:channel(id)) => if viewing.today.channels.get(id) is some(channel) {
      <ChannelForm key={id} id={id} channel={channel}/>
    }
    none => <Contents/>
  }
}

view Contents() {
  <label>
    "Name of this plan" <input value={document.plan.title} on.change={document.set_title(value)}/>
  </label>
  <p class="muted">"Choose something on the map, or here, to change it."</p>
  <h3>"Water bodies"</h3>
  <div class="chips">
    for id, water in viewing.today.waters key id {
      <button class="small" aria-label="Edit {water.name}" on.click={editing.select(:water(id))}>
        {water.name}
      </button>
    }
  </div>
  <h3>"Channels"</h3>
  <div class="chips">
    for id, channel in viewing.today.channels key id {
      <button
        class="small"
        aria-label="Edit {channel.name}"
        on.click={editing.select(:channel(id))}
      >
        {channel.name}
      </button>
    }
    if viewing.today.channels.is_empty() { <p class="muted">"There are none yet."</p> }
  </div>
}

view Heading(kind: Str) {
  <div class="heading">
    <button class="icon ghost small" aria-label="Back to the list" on.click={editing.deselect()}>
      <Icon name={icons.arrow_left}/>
    </button>
    <h3>{kind}</h3>
    <button class="ghost small danger" on.click={editing.remove_selection()}>
      <Icon name={icons.trash_2}/>"Remove"
    </button>
  </div>
}

table course_label(course: Course) -> Str {
  :north_south => "From top to bottom"
  :east_west   => "From side to side"
}

view WaterForm(id: Id, water: Water) {
  fn save(changed: Water) { document.put_water(id, changed) }

  <Heading kind={kind_name(water.kind)}/>
  <label>"Name" <input value={water.name} on.change={save(Water { ..water, name: value })}/></label>
  match water.kind {
    :wetland(area) => {
      <NumberField
        of={:area}
        value={area}
        on.change={save(Water { ..water, kind: :wetland(value) })}
      />
      if viewing.fish is some(fish) and viewing.found is some(found) and found.fates.has(id) {
        <p class="finding">"{fish.name}: {explain(viewing.plain, fish, found, id)}"</p>
      }
    }
    :river(course) => {
      <label>
        "Drawn"
        <select value={course} on.change={save(Water { ..water, kind: :river(value) })}>
          for each in Course.all { <option value={each.name}>{course_label(each)}</option> }
        </select>
      </label>
      <p class="muted">"Fish set out from every river, and their young are home in any of them."</p>
    }
    :junction => <p class="muted">
      "Fish can pass through a junction or wait in it, but don't spawn there."
    </p>
  }
}

view ChannelForm(id: Id, channel: Channel) {
  live open_weeks = spans_where(week => channel.passage(viewing.baseline.levels, week) == :passable)

  fn save(changed: Channel) { document.put_channel(id, changed) }

  fn switch_gate(is_on: Bool) {
    gate = if is_on {
      channel.gate.after_switching_on()
    } else {
      channel.gate.after_switching_off()
    }

    save(Channel { ..channel, gate })
  }

  <Heading kind="Channel"/>
  <label>
    "Name" <input value={channel.name} on.change={save(Channel { ..channel, name: value })}/>
  </label>
  <NumberField
    of={:channel_level}
    value={channel.passable_at}
    on.change={save(Channel { ..channel, passable_at: value })}
  />
  <label>
    <input
      type="checkbox"
      role="switch"
      checked={channel.gate.is_working()}
      on.change={switch_gate(checked)}
    />
    "It has a sluice gate"
  </label>
  if channel.gate is :working(open) {
    <p class="muted">"The gate is usually open in these weeks, and shut in all the others."</p>
    <PeriodsField
      label="Gate opening"
      spans={open}
      on.change={save(Channel { ..channel, gate: :working(value) })}
    />
  }
  <p class="finding">
    "As it is today, in {viewing.year.phrase}, fish can cross in {weeks_named(@open_weeks)}."
  </p>
  <ProposeButtons id={id} channel={channel}/>
}
