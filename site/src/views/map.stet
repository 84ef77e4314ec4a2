// The diagram of the floodplain, in the week that's on show.
import extra/zoomable { Zoomable }
import ../drawing
import ../editing { Thing }
import ../rules/floodplain { Channel, Course, Floodplain, Id, Water, map_height, map_width }
import ../rules/words { hectares, kind_name, metres, outcome_of }
import ../shapes { curve_of, mouth, radius, river_path, shore_path }
import ../viewing
import ./shoals { Shoals }

pub view FloodplainMap() {
  live plain = drawing.shown

  <Zoomable label="Map of the floodplain" class="map-frame">
    <div class="layers">
      <svg
        class="map"
        role="presentation"
        class.in-use={drawing.tool != :select or editing.selection is some(:water(_))}
        data-surface="map"
        data-tool={drawing.tool.name}
        viewBox="0 0 {map_width} {map_height}"
        on.pointerdown={drawing.press(event)}
        on.pointermove={drawing.move(event)}
        on.pointerup={await drawing.release(event)}
        on.pointercancel={drawing.call_off()}
        on.click={drawing.click()}
      >
        <Fields/>
        for id, channel in @plain.channels key id {
          <ChannelLine plain={@plain} id={id} channel={channel}/>
        }
        <NewChannel/>
        // The banks are drawn first, so that two rivers flow together where they meet.
        for id, water in @plain.waters key id {
          if water.kind is :river(course) { <path class="bank" d={river_path(water.at, course)}/> }
        }
        for id, water in @plain.waters key id {
          if water.kind is :river(course) { <River id={id} water={water} course={course}/> }
        }
        for id, water in @plain.waters key id {
          if not water.is_river() { <Pool plain={@plain} id={id} water={water}/> }
        }
      </svg>
      if viewing.fish is some(fish) and viewing.found is some(found) {
        <Shoals plain={@plain} fish={fish} found={found} week={viewing.week}/>
      }
    </div>
  </Zoomable>
}

view NewChannel() {
  if drawing.channel_start is some(water) and drawing.pointer is some(spot) {
    <path class="new-channel" d="M {mouth(water, spot).text()} L {spot.text()}"/>
  }
}

view Fields() {
  <pattern
    id="paddy"
    width="84"
    height="56"
    patternUnits="userSpaceOnUse"
    patternTransform="rotate(-8)"
  >
    <path class="bund" d="M0 0H84M0 28H84M0 0V28M50 28V56"/>
    <path class="rice" d="M22 18l-3-6m3 6v-8m0 8l3-6M68 47l-3-6m3 6v-8m0 8l3-6"/>
  </pattern>
  <rect
    x="-700"
    y="-700"
    width="2400"
    height="2000"
    fill="url(#paddy)"
    on.pointerdown={drawing.aim_at(none)}
  />
}

// Something on the map that can be selected, with the pointer or the keys.
view Piece(thing: Thing, label: Str, children: view(), ...g) {
  fn press_key(event: KeyEvent) {
    match event.key {
      "Enter" | " " => drawing.activate(thing)
      "ArrowLeft" => nudge(-10.0, 0.0)
      "ArrowRight" => nudge(10.0, 0.0)
      "ArrowUp" => nudge(0.0, -10.0)
      "ArrowDown" => nudge(0.0, 10.0)
      else => return
    }

    event.prevent_default()
    event.stop_propagation()
  }

  fn nudge(dx: F64, dy: F64) {
    if thing is :water(id) { drawing.nudge(id, dx, dy) }
  }

  // The empty handler makes the piece follow the pointer, so that it gets its own click.
  <g
    role="button"
    tabindex="0"
    aria-label={label}
    class.selected={editing.selection == thing}
    on.pointerdown={drawing.aim_at(thing)}
    on.pointermove={}
    on.click={drawing.aim_at(thing)}
    on.keydown={press_key(event)}
    ...
  >
    children()
  </g>
}

view River(id: Id, water: Water, course: Course) {
  live turn = if course == :north_south { 71 } else { 19 }

  <Piece class="river" thing={:water(id)} label="River {water.name}">
    <path class="stream" d={river_path(water.at, course)}/>
    <text transform="translate({water.at.x} {water.at.y}) rotate({@turn})">{water.name}</text>
  </Piece>
}

view Pool(plain: Floodplain, id: Id, water: Water) {
  live size = radius(plain, water)
  live outcome = viewing.found?.fates.get(id).map(outcome_of)

  <Piece
    thing={:water(id)}
    label="{kind_name(water.kind)} {water.name}"
    class="pool"
    data-outcome={@outcome?.name}
    transform="translate({water.at.x} {water.at.y})"
  >
    <path class="shore" d={shore_path(id, @size)}/>
    <g transform="translate(0 {0.85 * @size + 16.0})">
      <text class="name">{water.name}</text>
      if water.is_wetland() {
        <text class="outcome" y="18">
          {hectares(water.area())}
          if @outcome is some(known) { " · {known.label}" }
        </text>
      }
    </g>
  </Piece>
}

view ChannelLine(plain: Floodplain, id: Id, channel: Channel) {
  live curve = curve_of(plain, id)
  live passage = channel.passage(plain.levels, viewing.week)

  <Piece
    thing={:channel(id)}
    label="Channel {channel.name}"
    class="channel"
    class.changed={viewing.worked_on.has(id)}
    data-passage={@passage.name}
  >
    <path class="reach" d={@curve.path()}/>
    <path class="bed" d={@curve.path()}/>
    <path class="flow-line" d={@curve.path()}/>
    <g
      class.gated={channel.gate.is_working()}
      class.steep={@curve.is_steep()}
      transform="translate({@curve.middle.text()})"
    >
      if channel.gate.is_working() { <Gate is_open={channel.is_gate_open(viewing.week)}/> }
      <text class="name">{channel.name}</text>
      <text class="level">{metres(channel.passable_at)}</text>
    </g>
  </Piece>
}

view Gate(is_open: Bool) {
  <g class="gate" class.open={is_open}>
    <rect class="leaf" x="-10" y="-10" width="20" height="22"/>
    <path class="posts" d="M-11 14V-17H11V14"/>
  </g>
}
