import ./helpers { calm }
import ./vector { toward }

const westerly = Weather { from: 270.0, knots: 10.0 }

fn place(x: F64, y: F64, height: F64) -> Place { Place { position: Vector { x, y }, height } }

// The sky some seconds after guest 0 flew through (100, 100).
fn sky_after(kind: Kind, weather: Weather, height: F64, seconds: Int) -> Sky {
  var sky = Sky(weather)
  sky.mark(0, kind, place(100.0, 100.0, height), toward(0.0))
  for _ in 0..seconds * ticks.per_second { sky.advance() }
  sky
}

fn wake_felt(sky: Sky, at: Place, guest: Int = 1) -> Int {
  air_at(sky.swirls(), sky.wind(), guest, at, toward(0.0)).wake
}

test "a wake sinks, spreads, weakens and slides with the wind" {
  [swirl] = sky_after(:dragon, westerly, 100.0, 11).swirls() else panic("there's one swirl")
  expect swirl.place.position.distance_to(Vector { x: 177.0, y: 100.0 }) < 0.01
  expect swirl.place.height.is_near(61.5, 0.01)
  expect swirl.radius.is_near(46.5, 0.01)
  expect swirl.strength == 50
}

test "a wake slides only from the moment that it's made" {
  var sky = Sky(westerly)
  for _ in 0..200 { sky.advance() }
  sky.mark(0, :horse, place(100.0, 100.0, 50.0), toward(0.0))
  expect wake_felt(sky, place(100.0, 100.0, 50.0)) == 45
}

test "a wake stops sinking at the ground" {
  expect sky_after(:dragon, calm, 10.0, 15).swirls()[0].place.height == 0.0
}

test "each kind's wake is gone at the end of its life" {
  for (kind, seconds) in [(Kind.goose, 4), (Kind.horse, 12), (Kind.dragon, 22)] {
    expect sky_after(kind, calm, 0.0, seconds - 1).swirls().size == 1
    expect sky_after(kind, calm, 0.0, seconds).swirls().is_empty()
  }
}

test "a wake is felt less toward its edge, and not at all beside it or above it" {
  sky = sky_after(:dragon, calm, 0.0, 0)
  expect wake_felt(sky, place(115.0, 100.0, 0.0)) == 75
  expect wake_felt(sky, place(131.0, 100.0, 0.0)) == 0
  expect wake_felt(sky, place(100.0, 100.0, 46.0)) == 0
}

test "nobody feels their own wake" {
  expect wake_felt(sky_after(:dragon, calm, 0.0, 0), place(100.0, 100.0, 0.0), guest: 0) == 0
}

// The whole seconds that one kind has to leave behind another, on the same spot in still air.
fn gap(follower: Kind, leader: Kind) -> Int {
  var seconds = 0
  while wake_felt(sky_after(leader, calm, 0.0, seconds), place(100.0, 100.0, 0.0))
      > follower.wake_limit {
    seconds += 1
  }

  seconds
}

test "small fliers need long gaps behind large ones" {
  expect Kind.all.map(follower => gap(follower, :dragon)) == [19, 15, 7]
  expect Kind.all.map(follower => gap(follower, :horse)) == [8, 3, 0]
  expect Kind.all.map(follower => gap(follower, :goose)) == [0, 0, 0]
}
