import test_tabs { BrowserTab, wait }
import ./evening { Evening }
import ./helpers { booking, route_through, run_to }
import ./player { color_at, draw, first_lanterns, is_like, play, sketch, thistledown }
import ./reviews { complaints_of }
import ./wind { Weather }

// This veers by 1.5 degrees a second, and gusts from 11 to 19 knots.
const turning_gale = Weather { from: 200.0, veer: 90.0, knots: 15.0, gust: 4.0 }

test "each gate foretells just what happens to a mount that crosses there, in a turning gale" {
  kind = each(Kind.goose, Kind.horse, Kind.dragon)
  pace = each(Pace.slow, Pace.steady, Pace.swift)
  second = each(1, 7, 13, 19)
  var waiting = Evening([booking(kind, second, 100.0)], turning_gale, 1)
  run_to(edit waiting, second)
  waiting.order(0, :pace(pace))
  start = waiting.guests[0].flight.place.position
  var seen = Set<Gate>()
  for degrees in 0..360 by 3 {
    route = route_through(waiting, 0, [meadow + toward(F64(degrees)) * 150.0, meadow])
    crossing = (route.points[route.points.size - 2] - meadow).bearing()
    gate = Gates(waiting.sky, kind, pace, start, route).at(crossing)
    seen.add(gate)

    var evening = copy waiting
    evening.assign(0, route)
    while evening.guests[0].is_landing() { evening.step() }
    guest = evening.guests[0]
    outcome: Gate = if not guest.is_housed() {
      :shut
    } else if complaints_of(guest).has(:sideways) {
      :rough
    } else {
      :smooth
    }

    expect (degrees, gate) == (degrees, outcome)
  }

  expect seen.has(:smooth) and seen.has(:rough)
  expect kind == :dragon or seen.has(:shut)
}

// In 15 knots from the west a goose can be up to 17 degrees off the wind. This line crosses the
// edge 14 degrees off it, going north-west.
test "a goose that's drawn slantwise across the green lands" {
  var evening = Evening([booking(:goose, 1, 100.0)], Weather { from: 270.0, knots: 15.0 }, 1)
  run_to(edit evening, 1)
  crossing = meadow + toward(104.0) * 62.0
  way = toward(344.0)
  route = route_through(evening, 0, [crossing - way * 125.0, crossing + way * 20.0])
  expect Gates(evening.sky, :goose, :steady, evening.guests[0].flight.place.position, route)
      .at(104.0)
    == :rough

  evening.assign(0, route)
  run_to(edit evening, 20)
  expect evening.guests[0].status == :housed(0)
}

// The horse is 480 units off, so it's over the meadow from second 8.7 to 10. By then the wind has
// veered from 200 degrees to about 214, and 12 knots shut the gates 38 degrees off it.
test "a mount with no route gets the gates of a flight straight in" {
  gates = Gates(
    Sky(Weather { ..turning_gale, knots: 12.0, gust: 0.0 }),
    :horse,
    :steady,
    meadow + toward(90.0) * 480.0,
    Route.empty(),
  )
  expect [170.0, 185.0, 214.0, 245.0, 258.0].map(bearing => gates.at(bearing))
    == [:shut, :rough, :smooth, :rough, :shut]
}

// Gates are in order from the worst to the best.
test "no piece of the edge promises more than any gate in it, and little green is left out" (
  kind: Kind,
  from: u8,
  knots: u8,
  distance: u8,
) {
  weather = Weather { ..turning_gale, from: F64(from) * 1.41, knots: 4.0 + F64(knots) / 17.0 }
  start = meadow + toward(90.0) * (62.0 + F64(distance) * 2.0)
  gates = Gates(Sky(weather), kind, :steady, start, Route.empty())
  pieces = gates.pieces()
  var reached = 0.0
  for piece in pieces {
    expect piece.from <= reached
    reached = piece.to
    for share in [0.001, 0.25, 0.5, 0.75, 0.999] {
      expect Int(piece.gate) <= Int(gates.at(piece.from + (piece.to - piece.from) * share))
    }
  }

  expect reached >= pieces[0].from + 360.0
  each_degree = List.filled_by(360, degrees => gates.at(F64(degrees)))
  for least in [Gate.rough, Gate.smooth] {
    painted = pieces.count(piece => Int(piece.gate) >= Int(least)) * 360 / pieces.size
    expect painted >= each_degree.count(gate => Int(gate) >= Int(least)) - 8
  }
}

fn is_green_at(tab: BrowserTab, bearing: F64) -> Bool {
  spot = toward(bearing) * 62.0
  is_like(color_at(tab, (480.0 + spot.x, 390.0 + spot.y)), 141, 255, 176)
}

// In 8 knots a horse can be up to 69 degrees off the wind.
test "the meadow's edge is green where the selected mount may cross it" with test_tabs {
  tab = first_lanterns()
  expect not is_like(color_at(tab, (542.0, 390.0)), 141, 255, 176)
  draw(tab, [thistledown])
  wait(250ms)
  expect is_like(color_at(tab, (542.0, 390.0)), 141, 255, 176)
  expect is_like(color_at(tab, (418.0, 390.0)), 141, 255, 176)
  expect not is_like(color_at(tab, (480.0, 328.0)), 141, 255, 176)
}

// In 8 knots from the west a goose can be up to 34 degrees off the wind, and a dragon any way
// round.
test "the green goes by the selected mount's own limit" with test_tabs {
  tab = first_lanterns()
  wait(20s)
  tab.click("Select Puddle")
  wait(250ms)
  expect [90.0, 120.0, 130.0, 0.0].map(bearing => is_green_at(tab, bearing))
    == [true, true, false, false]
  tab.click("Select Old Cinder")
  wait(250ms)
  expect [90.0, 120.0, 130.0, 0.0].all(bearing => is_green_at(tab, bearing))
}

// The goose's crosswind rounds up to 5 knots from 124.2 degrees on.
test "the green stops short of where a mount would abort" with test_tabs {
  tab = first_lanterns()
  wait(20s)
  tab.click("Select Puddle")
  tab.resize(1000, 700, pixel_ratio: 4.0)
  wait(250ms)
  expect is_green_at(tab, 122.5) and not is_green_at(tab, 124.7)
}

// The gale is from 202 degrees now. Straight in, Thistledown would land near second 10, when it's
// from 215, and the green reaches some 25 degrees to either side of that.
test "the meadow's edge is green for the wind on arrival, and not for the wind now" with test_tabs {
  tab = play("The Turning Gale")
  wait(1s)
  tab.click("Select Thistledown")
  wait(250ms)
  expect [182.0, 200.0, 234.0, 250.0].map(bearing => is_green_at(tab, bearing))
    == [false, true, true, false]

  // This detour puts the landing off to second 37, when the gale is from 255.
  sketch(tab, [(890.0, 462.0), (900.0, 60.0), (100.0, 60.0)])
  wait(250ms)
  expect is_green_at(tab, 270.0) and not is_green_at(tab, 200.0)
}
