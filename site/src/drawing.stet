// The map's tools, and all that a press on the map does. gestures.stet has the order of its events.
import ./document
import ./editing { Thing }
import ./gestures
import ./rules/floodplain { Channel, Floodplain, Id, Kind, Point, Water, map_width }
import ./rules/plan { unused_id }
import ./rules/words { unused_name }
import ./shapes { Spot, free_point, nearest_point, spot_of, water_at }
import ./viewing

pub table Tool | label: Str {
  select       | "Select"
  wetland      | "Wetland"
  channel      | "Channel"
  junction     | "Junction"
  river        | "River"
}

// A press only becomes a drag once the pointer has gone this far across the map.
const drag_distance = 6.0

// A press that the map keeps from its frame, which would take it to pan. It's either made with a
// drawing tool, or has a grip on a water body.
data Press { latest: PointerEvent, grip: Grip? }
data Grip { water: Id, from: Spot, is_dragged: Bool = false }

pub var tool = Tool.select
pub var pointer: Spot? = none
var first_end: Id? = none

// What the pointer went down on. A piece sets this, and then the event bubbles up to the map.
var target: Thing? = none

// The browser sends a click at the end of a drag, which mustn't count as one.
var has_just_dragged = false

// The frame needs both fingers to zoom, so it's told about the first when the second lands.
live kept = gestures.gesture<Press>(on.pinch: await gestures.pass_finger_on("map", value.latest))

live drag: Grip? = if @kept.so_far?.grip is some(grip) and grip.is_dragged { grip } else { none }

// Where the channel that's being drawn begins, if that water body is still there.
pub live channel_start: Water? = {
  dragged = if @tool == :channel { @drag?.water } else { none }
  if (dragged else @first_end) is some(id) { viewing.today.waters.get(id) } else { none }
}

// The floodplain to draw. A dragged water body moves here at once, and in the plan when it's let
// go.
pub live shown: Floodplain = {
  var plain = copy viewing.plain
  if @drag is some(grip) and moved_by(grip) is some(water) { plain.waters[grip.water] = water }
  plain
}

fn moved_by(grip: Grip) -> Water? {
  if @tool != :select { return none }
  (water, now) = (try viewing.today.waters.get(grip.water), try @pointer)
  shifted(water, now.x - grip.from.x, now.y - grip.from.y)
}

fn shifted(water: Water, dx: F64, dy: F64) -> Water {
  at = spot_of(water.at)
  Water { ..water, at: nearest_point(Spot { x: at.x + dx, y: at.y + dy }) }
}

pub fn choose_tool(chosen: Tool) {
  (@tool, @first_end) = (chosen, none)
  @kept.change(held => held.grip = none)
}

fn spot_under(event: PointerEvent) -> Spot {
  scale = F64(map_width) / max(event.width, 1.0)
  Spot { x: event.x * scale, y: event.y * scale }
}

pub fn aim_at(thing: Thing?) { @target = thing }

pub fn press(event: PointerEvent) {
  if gestures.is_pinching { return }
  (@pointer, @has_just_dragged) = (spot_under(event), false)
  grip: Grip? = if event.button == 0 and @target is some(:water(water)) {
    Grip { water, from: spot_under(event) }
  } else {
    none
  }

  if grip is none and @tool == :select { return call_off() }
  event.stop_propagation()
  @kept.begin(Press { latest: event, grip })
}

pub fn move(event: PointerEvent) {
  if @kept.so_far is some(held) and held.latest.id != event.id { return }
  spot = spot_under(event)
  @pointer = spot
  @kept.change(held => {
    held.latest = event
    if edit held.grip is some(grip) and grip.from.distance_to(spot) > drag_distance {
      grip.is_dragged = true
    }
  })
}

pub fn release(event: PointerEvent) {
  // A press that wasn't a drag is left to the click that follows it.
  if @drag is none { return call_off() }
  grip = (await @kept.finish())?.grip else return
  @has_just_dragged = true
  if moved_by(grip) is some(water) { document.put_water(grip.water, water) }
  if @tool == :channel and water_at(viewing.today, spot_under(event)) is some(other) {
    join(grip.water, other)
  }
}

pub fn call_off() { @kept.call_off() }

pub fn click() {
  if replace(edit @has_just_dragged, false) { return }
  if @tool is :wetland | :junction | :river { return place(nearest_point(@pointer else return)) }
  if @target is some(thing) { activate(thing) } else if @tool == :select { editing.deselect() }
}

pub fn activate(thing: Thing) {
  if @tool != :channel { return editing.select(thing) }
  :water(id) = thing else return
  if @channel_start is none or @first_end is not some(start) {
    @first_end = id
    return
  }

  if start == id { @first_end = none } else { join(start, id) }
}

pub fn nudge(id: Id, dx: F64, dy: F64) {
  water = viewing.today.waters.get(id) else return
  document.put_water(id, shifted(water, dx, dy))
}

pub fn place_anywhere() { place(free_point(viewing.today)) }

fn place(at: Point) {
  (stem, kind): (Str, Kind) = match @tool {
    :wetland => ("New beel", :wetland(50))
    :junction => ("New junction", :junction)
    :river => ("New river", :river(if at.y is 100..=500 { :north_south } else { :east_west }))
    else => return
  }

  waters = copy viewing.today.waters
  id = unused_id(waters)
  document.put_water(id, Water {
    name: unused_name(stem, waters.values().map(water => water.name)),
    kind,
    at,
  })

  select_drawn(:water(id))
}

// A new channel is passable for the wetter half of the year, until its own level is given.
fn join(from: Id, to: Id) {
  if from == to { return }
  channels = copy viewing.today.channels
  id = unused_id(channels)
  name = unused_name("New khal", channels.values().map(channel => channel.name))
  document.put_channel(id, Channel {
    name,
    from,
    to,
    passable_at: viewing.today.levels.sorted()[26],
  })

  select_drawn(:channel(id))
}

fn select_drawn(drawn: Thing) {
  choose_tool(:select)
  editing.select(drawn)
}
