// Where a mount may cross the meadow's edge, in the wind that it will find when it gets there.
import ./field { meadow, meadow_radius }
import ./kinds { Kind, is_over_half }
import ./orders { Pace }
import ./route { Route }
import ./ticks
import ./vector { Vector, toward }
import ./wake { Sky }
import ./wind { Wind }

// How many degrees a piece of the edge reaches to either side of its middle.
const piece_reach = 0.8

// A mount aborts at a `shut` gate, loses a star at a `rough` one, and lands well at a `smooth` one.
pub type Gate = shut | rough | smooth

// The wind can gust and veer during the last run, so this has it for each tick of that.
pub type Gates { kind: Kind, on_the_run: List<Wind>, at_touchdown: Wind }

// A route that stops short is taken to go straight on to the meadow.
pub fn Gates.new(sky: Sky, kind: Kind, pace: Pace, start: Vector, route: Route) -> Gates {
  distance = route.length_from(start) + (route.points.last() else start).distance_to(meadow)
  speed = kind.speed * pace.speed
  first = sky.tick + ticks_to_fly(speed, distance - meadow_radius)
  last = sky.tick + ticks_to_fly(speed, distance)
  Gates {
    kind,
    on_the_run: List.filled_by(last - first + 1, i => sky.weather.wind_at(first + i)),
    at_touchdown: sky.weather.wind_at(last),
  }
}

fn ticks_to_fly(speed: F64, distance: F64) -> Int {
  max((distance / speed * F64(ticks.per_second)).ceil().to_int_clamped(), 1)
}

// The gate on a bearing from the meadow's middle, or the worst within `reach` degrees of that.
pub fn Gates.at(self, bearing: F64, reach: F64 = 0.0) -> Gate {
  limit = @kind.crosswind_limit
  if @on_the_run.any(wind => most_across(wind, bearing, reach) > limit) { return :shut }
  if is_over_half(most_across(@at_touchdown, bearing, reach), limit) { :rough } else { :smooth }
}

// A crosswind is strongest on the bearing that's nearest to square with the wind.
fn most_across(wind: Wind, bearing: F64, reach: F64) -> Int {
  to_square = (wind.from - bearing).floor_mod(180.0) - 90.0
  wind.across(toward(bearing + to_square.clamp(-reach, reach)))
}

// A piece of the meadow's edge, clockwise from one bearing to another, with its worst gate.
pub data Piece { from: F64, to: F64, gate: Gate }

// The whole edge, in pieces that overlap so that no hairline shows between them.
pub fn Gates.pieces(self) -> List<Piece> {
  List.filled_by(360, degrees => {
    bearing = F64(degrees)
    Piece {
      from: bearing - piece_reach,
      to: bearing + piece_reach,
      gate: @at(bearing, reach: piece_reach),
    }
  })
}
