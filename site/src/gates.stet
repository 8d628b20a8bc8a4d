// Where a mount may cross the meadow's edge, in the wind that it will find when it gets there.
import ./field { meadow, meadow_radius }
import ./kinds { Kind }
import ./route { Route }
import ./ticks
import ./vector { Vector, toward }
import ./wake { Sky }
import ./wind { Wind }

// A mount aborts at a `shut` gate, loses a star at a `rough` one, and lands well at a `smooth` one.
pub type Gate = shut | rough | smooth

// The wind can gust and veer during the last run, so this has it for each tick of that.
pub type Gates { kind: Kind, on_the_run: List<Wind>, at_touchdown: Wind }

// A route that stops short is taken to go straight on to the meadow.
pub fn Gates.new(sky: Sky, kind: Kind, start: Vector, route: Route) -> Gates {
  distance = route.length_from(start) + (route.points.last() else start).distance_to(meadow)
  first = sky.tick + ticks_to_fly(kind, distance - meadow_radius)
  last = sky.tick + ticks_to_fly(kind, distance)
  Gates {
    kind,
    on_the_run: List.filled_by(last - first + 1, i => sky.weather.wind_at(first + i)),
    at_touchdown: sky.weather.wind_at(last),
  }
}

fn ticks_to_fly(kind: Kind, distance: F64) -> Int {
  max((distance / kind.speed * F64(ticks.per_second)).ceil().to_int_clamped(), 1)
}

// The gate on a bearing from the meadow's middle.
pub fn Gates.at(self, bearing: F64) -> Gate {
  way = toward(bearing)
  if @on_the_run.any(wind => wind.across(way) > @kind.crosswind_limit) { return :shut }
  if @at_touchdown.across(way) > @kind.crosswind_limit / 2 { :rough } else { :smooth }
}

// A piece of the meadow's edge, clockwise from one bearing to another.
pub data Piece { from: F64, to: F64, gate: Gate }

// The whole edge, in pieces that overlap so that no hairline shows between them.
pub fn Gates.pieces(self) -> List<Piece> {
  List.filled_by(180, i => {
    bearing = F64(i) * 2.0
    Piece { from: bearing - 1.3, to: bearing + 1.3, gate: @at(bearing) }
  })
}
