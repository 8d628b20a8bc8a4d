// The rough air that wings leave behind.
//
// No wake is ever stored. The sky only keeps marks of where mounts have been, and each swirl is
// worked out from its mark and the time since.
import ./kinds { Air, Kind }
import ./ticks
import ./vector { Vector }
import ./wind { Weather, Wind }

// These are in map units a second.
const drift_per_knot = 0.7
const sinking = 3.5
const spreading = 1.5

// How far a swirl reaches above and below its middle.
const depth = 45.0

pub const longest_life = 22 * ticks.per_second

pub table fresh_strength(kind: Kind) -> Int {
  :goose  => 10
  :horse  => 45
  :dragon => 100
}

// The ticks that a wake takes to fade away.
pub table life(kind: Kind) -> Int {
  :goose  => 4 * ticks.per_second
  :horse  => 12 * ticks.per_second
  :dragon => longest_life
}

table fresh_radius(kind: Kind) -> F64 {
  :goose  => 12.0
  :horse  => 20.0
  :dragon => 30.0
}

pub fn strength_at_age(kind: Kind, age: Int) -> Int {
  claim 0 <= result <= fresh_strength(kind)

  if age >= life(kind) { return 0 }
  fresh_strength(kind) * (life(kind) - max(age, 0)) / life(kind)
}

// A wake starts at full strength, is weaker with each second, and is gone after 22.
pub proof fn wakes_always_fade(kind: Kind, age: Int, later: Int) {
  claim strength_at_age(kind, 0) == fresh_strength(kind) > 0
  claim if later >= age { strength_at_age(kind, later) <= strength_at_age(kind, age) }
  claim if age >= 0 and later >= age + ticks.per_second and strength_at_age(kind, age) > 0 {
    strength_at_age(kind, later) < strength_at_age(kind, age)
  }

  claim if age >= 22 * ticks.per_second { strength_at_age(kind, age) == 0 }
}

pub data Place { position: Vector, height: F64 }

// Where a guest was at one tick, and how far the air had drifted by then.
pub data Mark { guest: Int, kind: Kind, place: Place, heading: Vector, tick: Int, drift: Vector }

pub data Swirl { guest: Int, place: Place, heading: Vector, radius: F64, strength: Int, born: Int }

// A swirl is at full strength in its middle, and gives out toward its edge.
fn Swirl.felt_at(self, place: Place) -> Int {
  claim 0 <= result <= max(@strength, 0)

  // A forecast runs this a million times, so it builds no vectors and leaves early.
  east = (place.position.x - @place.position.x) / @radius
  if east.abs() >= 1.0 { return 0 }
  south = (place.position.y - @place.position.y) / @radius
  rise = (place.height - @place.height) / depth
  share = 1.0 - (east * east + south * south + rise * rise)
  if share <= 0.0 { return 0 }
  (F64(@strength) * share).round().to_int_clamped(0, max(@strength, 0))
}

pub type Sky {
  pub readonly weather: Weather,
  pub readonly tick: Int = 0,

  // How far the wind has carried the air since the evening began.
  pub readonly drift: Vector = Vector {},
  pub readonly marks: List<Mark> = [],
}
  // No mark is dated in the future, which would put off its fading.
  claim @tick >= 0 and every mark in @marks { 0 <= mark.tick <= @tick }

pub fn Sky.new(weather: Weather) -> Sky { Sky { weather } }

pub fn Sky.wind(self) -> Wind { @weather.wind_at(@tick) }

pub fn Sky.drift_in_a_tick(self) -> Vector {
  @wind().velocity() * (drift_per_knot / F64(ticks.per_second))
}

pub fn Sky.advance(edit self) {
  @drift += @drift_in_a_tick()
  @tick += 1
}

pub fn Sky.mark(edit self, guest: Int, kind: Kind, place: Place, heading: Vector) {
  @marks.push(Mark { guest, kind, place, heading, tick: @tick, drift: @drift })
}

// What has become of the air at a mark. It has slid with the wind, sunk, spread and weakened.
fn Sky.swirl_from(self, mark: Mark) -> Swirl {
  age = @tick - mark.tick
  seconds = ticks.to_seconds(age)
  Swirl {
    guest: mark.guest,
    place: Place {
      position: mark.place.position + (@drift - mark.drift),
      height: max(mark.place.height - sinking * seconds, 0.0),
    },
    heading: mark.heading,
    radius: fresh_radius(mark.kind) + spreading * seconds,
    strength: strength_at_age(mark.kind, age),
    born: mark.tick,
  }
}

spec fn Sky.is_left_by(self, swirl: Swirl, mark: Mark) -> Bool {
  swirl.guest == mark.guest
    and swirl.born == mark.tick
    and swirl.strength == strength_at_age(mark.kind, @tick - mark.tick)
    and identical(swirl.place.position, mark.place.position + (@drift - mark.drift))
}

// All the rough air that there is now, from the oldest to the newest.
pub fn Sky.swirls(self) -> List<Swirl> {
  claim every swirl in result {
    any mark in @marks { @is_left_by(swirl, mark) }
  }

  claim every mark in @marks {
    @tick - mark.tick >= life(mark.kind) or any swirl in result { @is_left_by(swirl, mark) }
  }

  claim every swirl in result { @tick - swirl.born < longest_life }

  var swirls = List<Swirl>()
  for mark in @marks {
    if @tick - mark.tick < life(mark.kind) { swirls.push(@swirl_from(mark)) }
  }

  swirls
}

// The air that a guest meets. It feels the roughest swirl that it's in, but never one of its own.
pub fn air_at(swirls: [Swirl], wind: Wind, guest: Int, place: Place, heading: Vector) -> Air {
  claim result.crosswind == wind.across(heading)
  claim every swirl in swirls { swirl.guest == guest or swirl.felt_at(place) <= result.wake }
  claim result.wake == 0 or any swirl in swirls {
    swirl.guest != guest
      and swirl.guest == result.stirred_by
      and swirl.felt_at(place) == result.wake
  }

  var wake = 0, stirred_by: Int? = none
  for swirl in swirls {
    if swirl.guest != guest and swirl.felt_at(place) > wake {
      wake = swirl.felt_at(place)
      stirred_by = swirl.guest
    }
  }

  Air { crosswind: wind.across(heading), wake, stirred_by }
}
