// An approach that's described by two numbers, for when there's no hand to draw it.
import math { pi }
import ./field { meadow, meadow_radius }
import ./flight { Flight }
import ./route { Sketch }
import ./vector { Vector, toward }
import ./wind { Wind }

const steps = 40
const gate_distance = meadow_radius + 36.0
const widening = 15.0

// It spirals in by `turn` degrees clockwise round the meadow, and swings wide by `bulge` on the
// way.
pub data Sweep { turn: F64 = 0.0, bulge: F64 = 0.0 }

pub fn Sweep.sketch_from(self, start: Vector) -> Sketch {
  offset = start - meadow
  var sketch = Sketch(start)
  for step in 1..=steps {
    share = F64(step) / F64(steps)
    bearing = offset.bearing() + @turn * (1.0 - (1.0 - share).powi(2))
    distance = offset.length() + (gate_distance - offset.length()) * share
    sketch.extend_to(meadow + toward(bearing) * (distance + @bulge * (pi * share).sin()))
  }

  sketch.extend_to(meadow)
  sketch
}

// The shortest sweep that ends in line with the wind, whether into it or with it.
pub fn along_wind(start: Vector, wind: Wind) -> Sweep {
  Sweep { turn: (wind.from - (start - meadow).bearing() + 90.0).floor_mod(180.0) - 90.0 }
}

// The sweep along the wind, swung as wide as the mount needs to come down.
pub fn offer_for(flight: Flight, wind: Wind) -> Sweep {
  start = flight.place.position
  var sweep = along_wind(start, wind)
  while flight.is_too_high_for(sweep.sketch_from(start).route()) { sweep.bulge += widening }
  sweep
}

test "a sweep along the wind lands with next to no crosswind, from anywhere" {
  start = meadow + toward(F64(each(0..12)) * 30.0) * each(0.0, 40.0, 330.0)
  wind = Wind { from: 75.0, knots: 10.0 }
  route = along_wind(start, wind).sketch_from(start).route()
  gate = route.points[route.points.size - 2]
  expect route.lands() and wind.across((meadow - gate).with_length(1.0)) <= 2
}
