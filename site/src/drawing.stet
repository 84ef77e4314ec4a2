// The map's tools, and the gesture that's under way.
import ./document
import ./editing { Thing }
import ./rules/floodplain { Channel, Floodplain, Id, Kind, Point, Water }
import ./rules/plan { unused_id }
import ./rules/words { unused_name }
import ./shapes { Spot, free_point, nearest_point, spot_of, water_at }
import ./viewing

pub table Tool | label: Str {
  select       | "Select"
  wetland      | "Wetland"
  channel      | "Channel"
  junction     | "Junction"
  river        | "River"
}

// A press only becomes a drag once the pointer has gone this far across the map.
const drag_distance = 6.0

data Grip { water: Id, pointer: Int, from: Spot, is_dragged: Bool = false }

pub var tool = Tool.select
pub var pointer: Spot? = none
var grip: Grip? = none
var first_end: Id? = none

pub live is_dragging = @grip is some(held) and held.is_dragged

// The browser sends a click at the end of a drag, which mustn't count as one.
var has_just_dragged = false

// Where the channel that's being drawn begins, if that water body is still there.
pub live channel_start: Water? = {
  dragged = if @tool == :channel and @grip is some(held) and held.is_dragged {
    some(held.water)
  } else {
    none
  }

  if (dragged else @first_end) is some(id) { viewing.today.waters.get(id) } else { none }
}

// The floodplain to draw. A dragged water body moves here at once, and in the plan when it's let
// go.
pub live shown: Floodplain = {
  var plain = copy viewing.plain
  if dragged_water() is some((id, water)) { plain.waters[id] = water }
  plain
}

fn dragged_water() -> (Id, Water)? {
  (held, now) = (try @grip, try @pointer)
  if @tool != :select or not held.is_dragged { return none }
  water = try viewing.today.waters.get(held.water)
  (held.water, shifted(water, now.x - held.from.x, now.y - held.from.y))
}

fn shifted(water: Water, dx: F64, dy: F64) -> Water {
  at = spot_of(water.at)
  Water { ..water, at: nearest_point(Spot { x: at.x + dx, y: at.y + dy }) }
}

pub fn choose_tool(chosen: Tool) { (@tool, @first_end, @grip) = (chosen, none, none) }

pub fn press(water: Id?, pointer_id: Int, spot: Spot) {
  (@pointer, @has_just_dragged) = (spot, false)
  @grip = water.map(id => Grip { water: id, pointer: pointer_id, from: spot })
}

pub fn move(pointer_id: Int, spot: Spot) {
  if @grip is some(held) {
    if held.pointer != pointer_id { return }
    if held.from.distance_to(spot) > drag_distance { @grip = Grip { ..held, is_dragged: true } }
  }

  @pointer = spot
}

pub fn release(spot: Spot) {
  held = copy (@grip else return)
  @has_just_dragged = held.is_dragged
  if dragged_water() is some((id, water)) { document.put_water(id, water) }
  @grip = none
  if @tool == :channel and held.is_dragged and water_at(viewing.today, spot) is some(other) {
    join(held.water, other)
  }
}

pub fn let_go() { @grip = none }

// A click on the map, which may be on something.
pub fn click(thing: Thing?) {
  if replace(edit @has_just_dragged, false) { return }
  if @tool is :wetland | :junction | :river { return place(nearest_point(@pointer else return)) }
  if thing is some(found) { activate(found) } else if @tool == :select { editing.deselect() }
}

pub fn activate(thing: Thing) {
  if @tool != :channel { return editing.select(thing) }
  :water(id) = thing else return
  if @channel_start is none or @first_end is not some(start) {
    @first_end = id
    return
  }

  if start == id { @first_end = none } else { join(start, id) }
}

pub fn nudge(id: Id, dx: F64, dy: F64) {
  water = viewing.today.waters.get(id) else return
  document.put_water(id, shifted(water, dx, dy))
}

pub fn place_anywhere() { place(free_point(viewing.today)) }

fn place(at: Point) {
  (stem, kind): (Str, Kind) = match @tool {
    :wetland => ("New beel", :wetland(50))
    :junction => ("New junction", :junction)
    :river => ("New river", :river(if at.y is 100..=500 { :north_south } else { :east_west }))
    else => return
  }

  waters = copy viewing.today.waters
  id = unused_id(waters)
  document.put_water(id, Water {
    name: unused_name(stem, waters.values().map(water => water.name)),
    kind,
    at,
  })

  finish(:water(id))
}

// A new channel is passable for the wetter half of the year, until its own level is given.
fn join(from: Id, to: Id) {
  if from == to { return }
  channels = copy viewing.today.channels
  id = unused_id(channels)
  name = unused_name("New khal", channels.values().map(channel => channel.name))
  document.put_channel(id, Channel {
    name,
    from,
    to,
    passable_at: viewing.today.levels.sorted()[26],
  })

  finish(:channel(id))
}

fn finish(drawn: Thing) {
  choose_tool(:select)
  editing.select(drawn)
}
