import ./floodplain { Level }
import ./sketches { levels_with, sketch, weeks }

// The level in each kind of year, from the driest to the wettest.
fn levels_from(typical: Level) -> List<Level> {
  plain = sketch([], [], levels_with([(weeks(1, 52), typical)]))
  Year.all.map(year => in_year(plain, year).levels[0])
}

test levels_from {
  0.3   => [-0.7, -0.2, 0.3, 0.8, 1.3]
  -99.3 => [-100, -99.8, -99.3, -98.8, -98.3]
  999.3 => [998.3, 998.8, 999.3, 999.8, 1000]
}
