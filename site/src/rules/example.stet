// The plans that a visit can start from. The places and the figures are made up.
import ./calendar { Span, Week }
import ./fish { Fish }
import ./floodplain { Channel, Id, Kind, Level, Levels, Name, Point, Water }
import ./plan { Plan }
import ./proposals { Proposal }

// Each row is a quarter of the year.
const monsoon_levels: Levels = [
  3.0, 2.9, 2.8, 2.7, 2.6, 2.5, 2.4, 2.4, 2.3, 2.3, 2.3, 2.4, 2.5,
  2.6, 2.8, 3.0, 3.2, 3.5, 3.8, 4.1, 4.5, 4.9, 5.4, 5.9, 6.4, 6.9,
  7.3, 7.7, 8.0, 8.2, 8.3, 8.2, 8.3, 8.5, 8.4, 8.2, 7.9, 7.6, 7.2,
  6.8, 6.3, 5.8, 5.3, 4.9, 4.5, 4.2, 3.9, 3.7, 3.5, 3.3, 3.2, 3.1,
]

fn weeks(first: Week, last: Week) -> Span { Span { first, last } }

fn water(name: Name, kind: Kind, x: Int, y: Int) -> Water {
  Water { name, kind, at: Point { x, y } }
}

fn canal(name: Name, from: Id, to: Id, passable_at: Level) -> Channel {
  Channel { name, from, to, passable_at }
}

fn gated(channel: Channel, open: List<Span>) -> Channel {
  Channel { ..channel, gate: :working(open) }
}

pub fn monsoon_fish(name: Name) -> Fish {
  Fish { name, spawning: weeks(23, 30), growing_weeks: 12, returning: weeks(40, 48) }
}

// A river and a fish to begin with, since nothing can be worked out without them.
pub fn fresh_plan() -> Plan {
  var plan = Plan("Our floodplain", monsoon_levels)
  plan.put_water(1, water("River", :river(:north_south), 100, 300))
  plan.put_fish(1, monsoon_fish("Boal"))
  plan
}

pub fn example_plan() -> Plan {
  var plan = Plan("Kajla floodplain (a made-up example)", monsoon_levels)
  draw_waters(edit plan)
  draw_channels(edit plan)

  plan.put_fish(1, monsoon_fish("Boal"))
  plan.put_fish(2, Fish {
    name: "Tengra",
    spawning: weeks(20, 28),
    growing_weeks: 10,
    returning: weeks(38, 47),
  })

  plan.put_fish(3, Fish {
    name: "Puti",
    spawning: weeks(16, 24),
    growing_weeks: 8,
    returning: weeks(36, 46),
  })

  plan.put_proposal(1, Proposal { channel: 4, work: :dig(5.8) })
  plan.put_proposal(2, Proposal { channel: 5, work: :open_gate([weeks(23, 25)]) })
  plan.put_proposal(3, Proposal { channel: 7, work: :dig(5.5) })
  plan.put_proposal(4, Proposal { channel: 8, work: :open_gate([weeks(41, 43)]) })
  plan
}

fn draw_waters(edit plan: Plan) {
  plan.put_water(1, water("Kajla River", :river(:north_south), 85, 300))
  plan.put_water(2, water("Shapla Beel", :wetland(120), 345, 115))
  plan.put_water(3, water("Kalmi Beel", :wetland(85), 600, 80))
  plan.put_water(4, water("Hijal Beel", :wetland(210), 870, 135))
  plan.put_water(5, water("Tin Mohona", :junction, 350, 320))
  plan.put_water(6, water("Boalia Beel", :wetland(160), 590, 285))
  plan.put_water(7, water("Dhalia Beel", :wetland(140), 860, 385))
  plan.put_water(8, water("Nali Beel", :wetland(60), 385, 490))
  plan.put_water(9, water("Chhoto Beel", :wetland(35), 630, 495))
}

fn draw_channels(edit plan: Plan) {
  plan.put_channel(1, canal("Boro Khal", 1, 2, 3.8))
  plan.put_channel(2, canal("Jele Khal", 1, 2, 6.0))
  plan.put_channel(3, canal("Kalmi Khal", 2, 3, 5.2))
  plan.put_channel(4, canal("Mora Khal", 3, 4, 7.4))
  plan.put_channel(5, gated(canal("Bazar Khal", 1, 5, 3.5), [weeks(10, 21), weeks(44, 50)]))
  plan.put_channel(6, canal("Boalia Khal", 5, 6, 4.4))
  plan.put_channel(7, canal("Bhanga Khal", 6, 7, 7.9))
  plan.put_channel(8, gated(canal("Dakkhin Khal", 1, 8, 4.6), [weeks(18, 30)]))
  plan.put_channel(9, canal("Nali Khal", 8, 9, 6.0))
}
