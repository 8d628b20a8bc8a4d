// A place or a direction on the map. East is +x and south is +y.
pub data Vector { x: F64 = 0.0, y: F64 = 0.0 }
pub Vector is vector

// The direction of a compass bearing, in degrees clockwise from north.
pub fn toward(bearing: F64) -> Vector {
  Vector { x: bearing.to_radians().sin(), y: -bearing.to_radians().cos() }
}

pub fn Vector.bearing(self) -> F64 { @x.atan2(-@y).to_degrees().floor_mod(360.0) }

// The angle in radians from east, which is how a canvas measures.
pub fn Vector.angle(self) -> F64 { @y.atan2(@x) }

pub fn Vector.length(self) -> F64 { (@x * @x + @y * @y).sqrt() }
pub fn Vector.distance_to(self, other: Vector) -> F64 { (other - self).length() }

// A quarter turn clockwise.
pub fn Vector.to_right(self) -> Vector { Vector { x: -@y, y: @x } }

// How far `other` reaches to the right of this direction, which has to be of length 1.
pub fn Vector.sideways_part(self, other: Vector) -> F64 { @x * other.y - @y * other.x }

// A vector of zero has no direction, and stays zero.
pub fn Vector.with_length(self, length: F64) -> Vector {
  if @length() == 0.0 { self } else { self * (length / @length()) }
}

pub fn Vector.blend(self, other: Vector, share: F64) -> Vector { self + (other - self) * share }

// Turns the shorter way round toward the direction of `wanted`, by at most so many degrees.
pub fn Vector.turned_toward(self, wanted: Vector, most: F64) -> Vector {
  turn = (wanted.bearing() - @bearing() + 180.0).floor_mod(360.0) - 180.0
  toward(@bearing() + turn.clamp(-most, most))
}

expect toward(90.0).distance_to(Vector { x: 1.0 }) < 0.001
expect Vector { x: -2.0 }.bearing().is_near(270.0, 0.001)
expect toward(350.0).turned_toward(toward(40.0), 20.0).bearing().is_near(10.0, 0.001)
expect toward(10.0).turned_toward(toward(5.0), 20.0).bearing().is_near(5.0, 0.001)
