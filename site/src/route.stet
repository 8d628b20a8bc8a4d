// Turns a line that someone drew into a route that a mount can fly.
import ./field
import ./vector { Vector }

const spacing = 12.0
const smoothing_passes = 3

// This is further than any mount can fly before it tires.
const most_points = 400

// How a route finishes. One that's `too_high` was drawn to land, but its mount had no room to come
// down. The mount circles after that, as it does after one that ends `off_meadow`.
pub type Finish = lands | too_high | off_meadow

// The points that are still to be flown through. A route that lands ends with a straight run from
// the meadow's edge to its middle, so where it crosses that edge decides the crosswind. One that
// never leaves the meadow is that run and nothing else.
pub type Route { pub readonly points: List<Vector> = [], pub readonly finish: Finish = :off_meadow }
  claim if @finish == :lands and @points.last() is some(end) { identical(end, field.meadow) }
  // The forecast says of any other route that it doesn't end on the meadow.
  claim if @points.last() is some(end) and field.is_over_meadow(end) {
    @finish is :lands | :too_high
  }

// No route at all, which leaves a mount to circle.
pub fn Route.empty() -> Route { Route {} }

pub fn Route.lands(self) -> Bool { @finish == :lands }

pub fn Route.as_too_high(self) -> Route { Route { ..self, finish: :too_high } }

pub fn Route.pass_point(edit self) { _ = @points.remove(0) }

// It has been flown all the way to the meadow, and can't be flown again.
pub fn Route.is_spent(self) -> Bool { @lands() and @points.is_empty() }

// Where the pointer came onto the meadow, and how many points had been drawn by then.
data Crossing { spot: Vector, points_before: Size }

// A line being drawn. Its points are evenly spaced, and its tip is under the pointer until it
// runs out of them. If the tip is on the meadow with no crossing, the line has never left it.
pub type Sketch { points: List<Vector>, pub readonly tip: Vector, crossing: Crossing? = none }

pub fn Sketch.new(start: Vector) -> Sketch { Sketch { points: [start], tip: start } }

pub fn Sketch.is_blank(self) -> Bool { @points.size < 2 }

pub fn Sketch.extend_to(edit self, pointer: Vector) {
  target = @within_reach(field.kept_inside(pointer))
  if not field.is_over_meadow(target) {
    @crossing = none
  } else if not field.is_over_meadow(@tip) {
    spot = field.way_onto_meadow(@tip, target)
    @pull_tip_to(spot)
    @crossing = Crossing { spot, points_before: @points.size }
  }

  @pull_tip_to(target)
}

// How far toward a spot the line can go with the points that it has left.
fn Sketch.within_reach(self, spot: Vector) -> Vector {
  last = @points[@points.size - 1]
  reach = F64(max(most_points - @points.size, 0)) * spacing
  if last.distance_to(spot) <= reach { spot } else { last + (spot - last).with_length(reach) }
}

fn Sketch.pull_tip_to(edit self, target: Vector) {
  @tip = target
  loop {
    last = @points[@points.size - 1]
    if last.distance_to(@tip) < spacing { return }
    @points.push(last + (@tip - last).with_length(spacing))
  }
}

pub fn Sketch.route(self) -> Route {
  claim not result.is_spent()

  if not field.is_over_meadow(@tip) { return Route { points: smoothed(@points + [@tip])[1..] } }
  crossing = @crossing else return Route { points: [field.meadow], finish: :lands }
  approach = smoothed(@points[..crossing.points_before] + [crossing.spot])
  Route { points: approach[1..] + [field.meadow], finish: :lands }
}

// Takes the tremble out of a line, and leaves its ends where they are.
fn smoothed(take line: List<Vector>) -> List<Vector> {
  claim identical(result.last(), (old line).last())

  for _ in 0..smoothing_passes {
    for i in 1..line.size - 1 { line[i] = (line[i - 1] + line[i] * 2.0 + line[i + 1]) / 4.0 }
  }

  line
}

pub fn Route.length_from(self, start: Vector) -> F64 {
  var length = 0.0, last = start
  for point in @points {
    length += last.distance_to(point)
    last = point
  }

  length
}
