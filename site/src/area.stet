// An upright rectangle on the map.
import ./vector { Vector }

// `half` reaches from the middle to a corner.
pub data Area { middle: Vector, half: Vector }

pub fn Area.overlaps(self, other: Area) -> Bool {
  (@middle.x - other.middle.x).abs() < @half.x + other.half.x
    and (@middle.y - other.middle.y).abs() < @half.y + other.half.y
}

pub fn Area.nearest_to(self, spot: Vector) -> Vector {
  Vector {
    x: spot.x.clamp(@middle.x - @half.x, @middle.x + @half.x),
    y: spot.y.clamp(@middle.y - @half.y, @middle.y + @half.y),
  }
}

pub fn Area.distance_to(self, spot: Vector) -> F64 { @nearest_to(spot).distance_to(spot) }

pub fn Area.kept_inside(self, room: Area) -> Area {
  Area { ..self, middle: Area { ..room, half: room.half - @half }.nearest_to(@middle) }
}

test "areas overlap unless they're apart one way or the other" {
  half = Vector { x: 30.0, y: 10.0 }
  (x, y, overlaps) =
    each((59.0, -19.0, true), (0.0, 0.0, true), (-60.0, 0.0, false), (0.0, 20.0, false))
  expect Area { middle: Vector {}, half }.overlaps(Area { middle: Vector { x, y }, half })
    == overlaps
}
