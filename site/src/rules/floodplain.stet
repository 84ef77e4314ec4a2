// The water bodies, the channels between them, and when a channel can be crossed.
import json { Json }
import ./calendar { Span, Week, weeks_in_year }
import ./gate { Gate, SetAside }

part proofs/floodplain

pub type Id = Int

pub type Name = Text where not it.is_blank(), "Give it a name."

// Every height is read from the same river gauge, whose zero may be above low water.
pub type Metres = Decimal(2)
pub type Level = Metres where -100 <= it <= 1000, "Give a level from -100 to 1000 m."
pub type Levels = List<Level> where it.size == weeks_in_year, "There have to be 52 levels."

pub fn nearest_level(height: Metres) -> Level { max(-100, min(height, 1000)) }

pub type Hectares = Decimal(2)
pub type Area = Hectares where 0 < it <= 1_000_000, "Give an area from 0.01 to 1,000,000 ha."

pub const map_width = 1000
pub const map_height = 600

pub data Point is Json { x: Int, y: Int } where 0 <= x <= map_width and 0 <= y <= map_height

// Which way a river is drawn, which makes no difference to the fish.
pub type Course is Json = north_south | east_west

// Fish set out from a river, spawn in a wetland, and only pass through a junction.
pub type Kind is Json = river(Course) | wetland(Area) | junction

pub data Water is Json { name: Name, kind: Kind, at: Point }

pub fn Water.is_river(self) -> Bool { @kind is :river(_) }
pub fn Water.is_wetland(self) -> Bool { @kind is :wetland(_) }

// The area in which fish can spawn.
pub fn Water.area(self) -> Hectares {
  claim (result > 0) == @is_wetland()
  claim if @is_wetland() { @kind is :wetland(area) and result == area } else { result == 0 }

  if @kind is :wetland(area) { area } else { 0 }
}

// A channel can be swum in both directions, so it doesn't matter which end is `from`.
pub data Channel { name: Name, from: Id, to: Id, passable_at: Level, gate: Gate = :absent }

pub fn Channel.touches(self, water: Id) -> Bool { @from == water or @to == water }

pub fn Channel.is_gate_open(self, week: Week) -> Bool { @gate.is_open(week) }

// A channel as it's written in a file or in the browser, where its gate takes three fields.
pub data SavedChannel is Json {
  name: Name,
  from: Id,
  to: Id,
  passable_at: Level,
  has_gate: Bool = false,
  gate_open: List<Span> = [],
  has_gate_set_aside: Bool = false,
}

pub Channel is StandIn {
  fn stand_in(self) -> SavedChannel {
    saved = SavedChannel { name: @name, from: @from, to: @to, passable_at: @passable_at }
    match @gate {
      :absent => saved
      :working(open) => SavedChannel { ..saved, has_gate: true, gate_open: open }
      :switched_off(kept) => SavedChannel {
        ..saved,
        gate_open: kept.open,
        has_gate_set_aside: kept.is_marked,
      }
    }
  }

  fn from_stand_in(take saved: SavedChannel) -> Channel? {
    SavedChannel { name, from, to, passable_at, .. } = saved
    Channel { name, from, to, passable_at, gate: saved_gate(saved) }
  }
}

fn saved_gate(saved: SavedChannel) -> Gate {
  if saved.has_gate { return :working(saved.gate_open) }
  if saved.has_gate_set_aside { return :switched_off(SetAside { open: saved.gate_open }) }

  // In an older plan, only its weeks show that a channel once had a gate.
  if saved.gate_open.is_empty() { return :absent }
  :switched_off(SetAside { open: saved.gate_open, is_marked: false })
}

pub type Passage = passable | too_shallow | gate_shut

pub fn Channel.passage(self, levels: Levels, week: Week) -> Passage {
  claim (result == :passable) == lets_fish_through(self, levels, week)

  if levels[week - 1] < @passable_at { return :too_shallow }
  if @is_gate_open(week) { :passable } else { :gate_shut }
}

// The first rule: fish cross a channel only in a week when it's deep enough and its gate is open.
pub spec fn lets_fish_through(channel: Channel, levels: Levels, week: Week) -> Bool {
  levels[week - 1] >= channel.passable_at
    and (if channel.gate is :working(open) {
      any span in open { span.has(week) }
    })
}

pub data Floodplain is Json { waters: Map<Id, Water>, channels: Map<Id, Channel>, levels: Levels }

pub fn Floodplain.is_river(self, id: Id) -> Bool {
  @waters.get(id) is some(water) and water.is_river()
}

pub fn Floodplain.rivers(self) -> List<Id> {
  claim every id: Id { result.has(id) == @is_river(id) }

  @waters.keys().filter(id => @is_river(id))
}

pub fn Floodplain.wetland_area(self) -> Hectares {
  @waters.entry_list().sum(entry => entry.value.area())
}

// A water body that's listed twice is still counted once.
pub fn Floodplain.area_of(self, ids: [Id]) -> Hectares {
  claim (result > 0) == (any id, water in @waters { ids.has(id) and water.is_wetland() })

  @waters.entry_list().sum(entry => if ids.has(entry.key) { entry.value.area() } else { 0 })
}

// The water bodies are in the same order, and differ only in their names and places on the map.
pub spec fn has_same_waters(a: Floodplain, b: Floodplain) -> Bool {
  a.waters.keys() == b.waters.keys()
    and (every id: Id { a.waters.get(id)?.kind == b.waters.get(id)?.kind })
}

pub spec fn differs_only_in_labels(a: Floodplain, b: Floodplain) -> Bool {
  has_same_waters(a, b)
    and a.levels == b.levels
    and (every id: Id { a.channels.has(id) == b.channels.has(id) })
    and (every id, channel in a.channels {
      b.channels[id] == Channel { ..channel, name: b.channels[id].name }
    })
}

// The same floodplain for the fish, without the names and the places on the map.
pub fn Floodplain.unlabelled(self) -> Floodplain {
  claim differs_only_in_labels(self, result)

  var bare = copy self
  for _, edit water in bare.waters { (water.name, water.at) = ("-", Point { x: 0, y: 0 }) }
  for _, edit channel in bare.channels { channel.name = "-" }
  bare
}
