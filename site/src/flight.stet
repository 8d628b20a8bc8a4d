// How a mount moves. It follows its route if it has one, and otherwise circles the hill.
import ./field
import ./kinds { Kind }
import ./orders { Level, Order, Orders }
import ./route { Route }
import ./ticks
import ./vector { Vector }
import ./wake { Place }

// A landing mount starts down when it has this far to go, or sooner if that would be too steep.
pub table glide_length(kind: Kind) -> F64 {
  :goose            => 210.0
  :horse or :dragon => 300.0
}

// An approach is at least this many times as long as its mount is high.
const least_glide_ratio = 2.0

// The pieces of a route that's just long enough can add up to a hair less.
const rounding = 1e-10

pub const climb_per_second = 24.0
pub const sink_per_second = 12.0
const climb_per_tick = climb_per_second / F64(ticks.per_second)
const sink_per_tick = sink_per_second / F64(ticks.per_second)

const degrees_per_tick = 4.0
const facing_degrees_per_tick = 16.0

// A circling mount heads straight for its ring from this far off, and eases onto it from nearer.
const ring_approach = 70.0

table ring_radius(kind: Kind) -> F64 {
  :goose  => 250.0
  :horse  => 295.0
  :dragon => 335.0
}

// `heading` is the way that a mount moves. `facing` swings after it, and is only for the picture.
pub type Flight {
  pub readonly place: Place,
  pub readonly heading: Vector,
  pub readonly facing: Vector,
  pub readonly route: Route = Route.empty(),
  pub readonly orders: Orders = Orders {},
}
  claim if @has_landed() { @is_on_the_meadow() }

pub fn arriving_from(bearing: F64) -> Flight {
  position = field.edge_at(bearing)
  heading = (field.meadow - position).with_length(1.0)
  Flight { place: Place { position, height: Level.middle.height }, heading, facing: heading }
}

// It has some of a drawn path still to fly, whether or not that lands.
pub fn Flight.has_route(self) -> Bool { not @route.points.is_empty() }

pub fn Flight.is_landing(self) -> Bool { @route.lands() }

// The last straight run over the meadow, which is where a crosswind matters.
pub fn Flight.is_touching_down(self) -> Bool { @route.lands() and @route.points.size <= 1 }

pub fn Flight.has_landed(self) -> Bool { @route.is_spent() }

// In the middle of the meadow, and on the ground.
pub spec fn Flight.is_on_the_meadow(self) -> Bool {
  identical(@place.position, field.meadow) and @place.height == 0.0
}

// An approach that's under way isn't measured again.
pub fn Flight.is_too_high_for(self, route: Route) -> Bool {
  route.lands()
    and route != @route
    and route.length_from(@place.position) < least_glide_ratio * @place.height - rounding
}

pub fn Flight.take_route(edit self, take route: Route) {
  require not route.is_spent()

  @route = if @is_too_high_for(route) { route.as_too_high() } else { route }
}

pub fn Flight.take_order(edit self, order: Order) { @orders = @orders.after(order) }

// In map units a second.
pub fn Flight.speed(self, kind: Kind) -> F64 { kind.speed * @orders.pace.speed }

// Flies on for one tick.
pub fn Flight.advance(edit self, kind: Kind) {
  claim @route.finish == old @route.finish and @orders == old @orders

  stride = @speed(kind) / F64(ticks.per_second)
  @place.height = @height_after(kind, stride)
  if @has_route() { @follow_route(stride) } else if not @has_landed() { @circle(kind, stride) }

  @facing = @facing.turned_toward(@heading, facing_degrees_per_tick)
}

// A claim can't call `advance`, since that edits its flight.
pub fn Flight.advanced(self, kind: Kind) -> Flight {
  var next = self
  next.advance(kind)
  next
}

fn Flight.height_after(self, kind: Kind, stride: F64) -> F64 {
  to_go = @route.length_from(@place.position)
  if @route.lands() { return @height_on_approach(kind, to_go, stride) }

  // The last tick of a path can be much less than a stride.
  @height_toward_level(if @has_route() { min(stride, to_go) } else { stride })
}

fn Flight.height_on_approach(self, kind: Kind, to_go: F64, stride: F64) -> F64 {
  spec height = @place.height
  spec is_in_range = 0.0 <= height <= 140.0 and 0.0 <= to_go <= 10_000.0 and 1.0 <= stride <= 10.0
  spec left = max(to_go - stride, 0.0)

  // A mount that has room to come down doesn't dive, and still has room a tick later.
  claim if is_in_range and height <= to_go / 2.0 {
    height - result <= min(stride, to_go) / 2.0 + 1e-10 and result <= left / 2.0 + 1e-10
  }

  // Until its glide it makes for its level, unless it's a goose and that would leave it no room.
  spec glide_starts = if kind == :goose { 210.0 } else { 300.0 }
  spec level_height = @height_toward_level(stride)
  claim if is_in_range and to_go > glide_starts {
    result == level_height or (kind == :goose and result == left / 2.0 and result < level_height)
  }

  // From then on it keeps to the straight line from where it is to the middle of the meadow.
  claim if is_in_range and to_go <= glide_starts { (result * to_go - height * left).abs() <= 1e-9 }

  if to_go > glide_length(kind) {
    // A high goose meets the steepest slope that's allowed, and its glide starts there. That slope
    // falls faster than any mount sinks, even at Slow, so no order takes the goose off it.
    return min(@height_toward_level(stride), (to_go - stride) / least_glide_ratio)
  }

  if to_go <= stride { 0.0 } else { @place.height * (1.0 - stride / to_go) }
}

fn Flight.height_toward_level(self, distance: F64) -> F64 {
  // However little a mount flies in a tick, it sinks by no more than half of that.
  claim if 0.0 <= @place.height <= 1000.0 and 0.0 <= distance <= 1000.0 {
    @place.height - result <= distance / 2.0 + 1e-10
  }

  level = @orders.level.height
  if @place.height <= level { return min(@place.height + climb_per_tick, level) }
  max(@place.height - min(sink_per_tick, distance / least_glide_ratio), level)
}

fn Flight.follow_route(edit self, stride: F64) {
  var left = stride
  while @route.points.first() is some(next) {
    way = next - @place.position
    if way.length() > 0.001 { @heading = way.with_length(1.0) }
    if way.length() > left {
      @place.position += @heading * left
      return
    }

    left -= way.length()
    @place.position = next
    @route.pass_point()
  }

  // The glide rounds in its own way, and could end a hair above the grass.
  if @route.lands() { @place.height = 0.0 }
}

fn Flight.circle(edit self, kind: Kind, stride: F64) {
  proved require not @route.lands()

  offset = @place.position - field.meadow
  outward = offset.with_length(1.0)
  pull = ((ring_radius(kind) - offset.length()) / ring_approach).clamp(-1.0, 1.0)
  wanted = outward * pull + outward.to_right() * (1.0 - pull.abs())
  @heading = @heading.turned_toward(wanted, degrees_per_tick)
  @place.position += @heading * stride
}
