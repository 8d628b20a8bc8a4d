// The wind, which is the same all over the hill but veers and gusts as the evening goes on.
import math { tau }
import ./ticks
import ./vector { Vector, toward }

const seconds_between_gusts = 23.0

const compass_points: List<Text> = [
  "north", "north-east", "east", "south-east", "south", "south-west", "west", "north-west",
]

pub data Weather {
  // The bearing that the wind blows from at first, and the degrees that it veers in a minute.
  from: F64,
  veer: F64 = 0.0,

  // Its mean speed, and how far it swings above and below that.
  knots: F64,
  gust: F64 = 0.0,
}

pub data Wind { from: F64, knots: F64 }

pub fn Weather.wind_at(self, tick: Int) -> Wind {
  seconds = ticks.to_seconds(tick)
  Wind {
    from: (@from + @veer * seconds / 60.0).floor_mod(360.0),
    knots: @knots + @gust * (tau * seconds / seconds_between_gusts).sin(),
  }
}

// The way that the air moves, in knots.
pub fn Wind.velocity(self) -> Vector { toward(@from) * -@knots }

// The whole knots that blow across a heading, from either side.
pub fn Wind.across(self, heading: Vector) -> Int {
  heading.sideways_part(@velocity()).abs().round().to_int_clamped()
}

pub fn Wind.describe(self) -> Text {
  point = (@from / 45.0).round().to_int_clamped().floor_mod(8)
  "{@knots.round().to_int_clamped()} kn from the {compass_points[point]}"
}
