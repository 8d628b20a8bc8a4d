// The map of the hilltop, in its own units.
import ./vector { Vector, toward }

pub const width = 960.0
pub const height = 800.0

pub const meadow = Vector { x: 480.0, y: 390.0 }
pub const meadow_radius = 62.0

const margin = 14.0

pub fn is_over_meadow(position: Vector) -> Bool { position.distance_to(meadow) <= meadow_radius }

// Where a straight line from outside the meadow to a spot on it crosses its edge.
pub fn way_onto_meadow(outside: Vector, inside: Vector) -> Vector {
  way = (inside - outside).with_length(1.0)
  miss = way.sideways_part(meadow - outside)
  nearest_to_middle = meadow - way.to_right() * miss

  // A line that only grazes the meadow can round to one that just misses it.
  nearest_to_middle - way * max(meadow_radius * meadow_radius - miss * miss, 0.0).sqrt()
}

pub fn kept_inside(position: Vector) -> Vector {
  Vector {
    x: position.x.clamp(margin, width - margin),
    y: position.y.clamp(margin, height - margin),
  }
}

// Where the edge of the map is, on a bearing from the meadow.
pub fn edge_at(bearing: F64) -> Vector {
  way = toward(bearing)
  room_across = width / 2.0 - margin
  room_along = if way.y < 0.0 { meadow.y - margin } else { height - meadow.y - margin }
  meadow + way / max(way.x.abs() / room_across, way.y.abs() / room_along)
}

expect edge_at(0.0).distance_to(Vector { x: 480.0, y: 14.0 }) < 0.001
expect edge_at(90.0).distance_to(Vector { x: 946.0, y: 390.0 }) < 0.001
expect edge_at(180.0).distance_to(Vector { x: 480.0, y: 786.0 }) < 0.001
