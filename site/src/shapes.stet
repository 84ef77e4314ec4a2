// The map's geometry: where rivers wind, how wetlands are outlined and how channels bend.
import math
import ./rules/floodplain { Channel, Course, Floodplain, Id, Point, Water, map_height, map_width }

pub data Spot { x: F64, y: F64 }

pub fn spot_of(point: Point) -> Spot { Spot { x: F64(point.x), y: F64(point.y) } }

pub fn Spot.text(self) -> Text { "{@x.to_fixed(1)} {@y.to_fixed(1)}" }

fn Spot.toward(self, other: Spot, part: F64) -> Spot {
  Spot { x: @x + (other.x - @x) * part, y: @y + (other.y - @y) * part }
}

pub fn Spot.distance_to(self, other: Spot) -> F64 {
  (dx, dy) = (other.x - @x, other.y - @y)
  (dx * dx + dy * dy).sqrt()
}

// The middle of a river that passes through `at`, where it's level with `beside`.
fn on_river(at: Spot, course: Course, beside: Spot) -> Spot {
  match course {
    :north_south => Spot { x: at.x + meander(beside.y - at.y), y: beside.y }
    :east_west => Spot { x: beside.x, y: at.y + meander(beside.x - at.x) }
  }
}

fn meander(distance: F64) -> F64 {
  22.0 * (distance / 75.0).sin() + 9.0 * (distance / 190.0).sin()
}

// A river runs well past the map's edges, since the frame may be wider than the map.
pub fn river_path(at: Point, course: Course) -> Text {
  spots = List.filled_by(200, i => {
    distance = F64(i) * 12.0 - 700.0
    on_river(spot_of(at), course, Spot { x: distance, y: distance })
  })

  "M " + spots.map(spot => spot.text()).join(" L ")
}

// A wetland is drawn larger the more area it has, beside the largest one.
pub fn radius(plain: Floodplain, water: Water) -> F64 {
  :wetland(area) = water.kind else return 20.0
  largest = plain.waters.values().map(each => each.area()).max() else area
  22.0 + 36.0 * (F64(area.units) / F64(largest.units)).sqrt()
}

// An uneven shore around the origin, which is always the same for the same id.
pub fn shore_path(id: Id, size: F64) -> Text {
  corners = List.filled_by(9, i => {
    angle = F64(i) * math.tau / 9.0
    reach = size * (1.0 + 0.17 * (F64(i) * 2.4 + F64(id) * 1.7).sin())
    Spot { x: 1.2 * reach * angle.cos(), y: 0.85 * reach * angle.sin() }
  })

  var path = "M {corners[8].toward(corners[0], 0.5).text()}"
  for i, corner in corners {
    path.add(" Q {corner.text()} {corner.toward(corners[(i + 1) % 9], 0.5).text()}")
  }

  path + " Z"
}

// `middle` is halfway along the part of the curve that isn't under a wetland.
pub data Curve { start: Spot, bend: Spot, end: Spot, middle: Spot }

pub fn Curve.path(self) -> Text { "M {@start.text()} Q {@bend.text()} {@end.text()}" }
pub fn Curve.reversed(self) -> Curve { Curve { ..self, start: @end, end: @start } }

pub fn Curve.heading(self) -> F64 { (@end.y - @start.y).atan2(@end.x - @start.x).to_degrees() }

pub fn Curve.is_steep(self) -> Bool { (@end.y - @start.y).abs() > (@end.x - @start.x).abs() }

pub fn curve_of(plain: Floodplain, id: Id) -> Curve {
  channel = plain.channels[id]
  (from, to) = (plain.waters[channel.from], plain.waters[channel.to])
  lane = lane_of(plain, id)
  (start, end) = (end_at(from, to, lane), end_at(to, from, lane))
  length = max(start.distance_to(end), 1.0)

  // Channels with the same ends have to bend apart, whichever way each was drawn.
  side = if channel.from < channel.to { 1.0 } else { -1.0 }
  bulge = side * if from.is_river() or to.is_river() { 0.09 } else { 0.09 + lane * 130.0 / length }
  half = start.toward(end, 0.5)
  bend = Spot { x: half.x - (end.y - start.y) * bulge, y: half.y + (end.x - start.x) * bulge }

  part = (0.5 + 0.5 * (radius(plain, from) - radius(plain, to)) / length).clamp(0.2, 0.8)
  Curve { start, bend, end, middle: start.toward(bend, part).toward(bend.toward(end, part), part) }
}

// A channel between two rivers runs between their names, since they may cross anywhere else.
fn end_at(water: Water, other: Water, lane: F64) -> Spot {
  mouth(water, spot_of(if other.is_river() { water.at } else { other.at }), lane: lane)
}

// Where a channel from `other` meets `water`. It meets a river at the bank that's level with it.
pub fn mouth(water: Water, other: Spot, lane: F64 = 0.0) -> Spot {
  :river(course) = water.kind else return spot_of(water.at)
  beside = nearest_point(Spot { x: other.x + lane * 200.0, y: other.y + lane * 150.0 })
  on_river(spot_of(water.at), course, spot_of(beside))
}

// Numbers the channels that have the same two ends, as -0.5 and 0.5 for a pair.
fn lane_of(plain: Floodplain, id: Id) -> F64 {
  channel = plain.channels[id]
  alike = plain.channels.keys().filter(other => has_same_ends(plain.channels[other], channel))
  F64(alike.count(other => other < id)) - F64(alike.size - 1) / 2.0
}

fn has_same_ends(a: Channel, b: Channel) -> Bool { a.touches(b.from) and a.touches(b.to) }

// The nearest point that leaves room for a name inside the map's edges.
pub fn nearest_point(spot: Spot) -> Point {
  Point {
    x: spot.x.round().to_int_clamped(25, map_width - 25),
    y: spot.y.round().to_int_clamped(25, map_height - 45),
  }
}

// How far a spot is outside a water body, which is negative inside it.
fn gap(plain: Floodplain, water: Water, spot: Spot) -> Int {
  (mouth(water, spot).distance_to(spot) - radius(plain, water)).to_int_clamped(
    -map_width,
    map_width,
  )
}

pub fn water_at(plain: Floodplain, spot: Spot) -> Id? {
  near = plain.waters.keys().filter(id => gap(plain, plain.waters[id], spot) < 25)
  near.min_by(id => gap(plain, plain.waters[id], spot))
}

// The point of a coarse grid that's farthest from all the water.
pub fn free_point(plain: Floodplain) -> Point {
  grid = List.filled_by(45, i => Spot { x: F64(100 + i % 9 * 100), y: F64(80 + i / 9 * 105) })
  roomiest =
    grid.max_by(spot => plain.waters.values().map(water => gap(plain, water, spot)).min() else 0)
  nearest_point(roomiest else panic("the grid isn't empty"))
}
