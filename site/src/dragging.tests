import test_tabs { BrowserTab, css, wait }
import ./keys { commands }
import ./player {
  color_at, draw, east_of_meadow, first_lanterns, first_plan, is_like, meadow, move_to,
  north_of_meadow, on_screen, play, sketch, text_of, thistledown,
}
import ./vector { toward }

with test_tabs

fn lands_soon(tab: BrowserTab) -> Bool {
  wait(14s)
  text_of(tab, "#stalls") == "1 of 3 taken"
}

test "a horse that's dragged in along the wind gets a stall" {
  tab = first_lanterns()
  draw(tab, [thistledown, (780.0, 390.0), east_of_meadow, meadow])
  wait(250ms)
  expect is_like(color_at(tab, (600.0, 390.0)), 159, 220, 255)
  expect lands_soon(tab)
}

test "a horse that's dragged in across the wind doesn't" {
  tab = first_lanterns()
  draw(tab, [thistledown, north_of_meadow, meadow])
  expect not lands_soon(tab)
}

test "a drag that starts on empty sky does nothing" {
  tab = first_lanterns()
  draw(tab, [(700.0, 200.0), east_of_meadow, meadow])
  expect not lands_soon(tab)
}

test "the sky waits while a path is drawn" {
  tab = first_lanterns()
  sketch(tab, [thistledown, east_of_meadow])
  wait(55s)
  move_to(tab, meadow)
  tab.pointer_up()
  expect lands_soon(tab)
}

test "a tap beside a mount selects it, and leaves its route alone" {
  tab = first_lanterns()
  draw(tab, [thistledown, east_of_meadow, meadow])
  draw(tab, [(860.0, 42.0), (857.0, 42.0)])
  expect lands_soon(tab)
}

test "Escape drops a path in mid-drag, and the old route stands" {
  tab = first_lanterns()
  draw(tab, [thistledown, east_of_meadow, meadow])
  sketch(tab, [thistledown, north_of_meadow])
  tab.press("escape")
  move_to(tab, meadow)
  tab.pointer_up()
  expect lands_soon(tab)
}

// Each key is pressed twice, which puts Pause and Hurry back as they were. The path is just under
// 600 units long, which takes 17 seconds at Slow, and 10 at Swift.
test "no key but Escape takes a path from under the pointer" {
  set_time_limit(120s)
  tab = first_lanterns()
  sketch(tab, [thistledown, east_of_meadow, meadow])
  for command in commands.filter(command => command.keys != "escape") {
    for _ in 0..2 { tab.press(command.keys) }
    seconds = match command.keys {
      "4" => 17
      "6" | "p" | "h" => 10
      else => 13
    }

    expect (command.keys, text_of(tab, ".plan")) == (command.keys, "Lands in {seconds} s ★★★★★")
    expect tab.count(css("#sky.dragging")) == 1
  }

  tab.pointer_up()
  expect lands_soon(tab)
}

fn touch(tab: BrowserTab, points: [(F64, F64)], finger: Int = 1) {
  for i, point in points {
    (x, y) = on_screen(tab, point)
    if i == 0 {
      tab.finger_down(css("#sky"), x, y, finger: finger)
    } else {
      tab.finger_move(css("#sky"), x, y, finger: finger)
    }
  }
}

test "a second finger doesn't disturb the first" {
  tab = first_lanterns()
  touch(tab, [thistledown, east_of_meadow, meadow])
  touch(tab, [(100.0, 100.0), north_of_meadow], finger: 2)
  tab.finger_up(finger: 2)
  tab.finger_up()
  expect lands_soon(tab)
}

test "a touch that's canceled gives no route, and lets the clock run" {
  tab = first_lanterns()
  touch(tab, [thistledown, east_of_meadow, meadow])
  tab.cancel_touch()
  tab.click("Hurry")
  wait(4s)
  expect text_of(tab, "#stalls") == "0 of 3 taken"
  expect color_at(tab, thistledown).a < 200
}

// In 8 knots a horse can be up to 69 degrees off the wind.
test "the meadow's edge is green where the selected mount may cross it" {
  tab = first_lanterns()
  expect not is_like(color_at(tab, (542.0, 390.0)), 141, 255, 176)
  draw(tab, [thistledown])
  wait(250ms)
  expect is_like(color_at(tab, (542.0, 390.0)), 141, 255, 176)
  expect is_like(color_at(tab, (418.0, 390.0)), 141, 255, 176)
  expect not is_like(color_at(tab, (480.0, 328.0)), 141, 255, 176)
}

// In 8 knots from the west a goose can be up to 34 degrees off the wind, and a dragon any way
// round.
test "the green goes by the selected mount's own limit" {
  tab = first_lanterns()
  wait(20s)
  tab.click("Select Puddle")
  wait(250ms)
  expect [90.0, 120.0, 130.0, 0.0].map(bearing => is_green_at(tab, bearing))
    == [true, true, false, false]
  tab.click("Select Old Cinder")
  wait(250ms)
  expect [90.0, 120.0, 130.0, 0.0].all(bearing => is_green_at(tab, bearing))
}

// The goose's crosswind rounds up to 5 knots from 124.2 degrees on.
test "the green stops short of where a mount would abort" {
  tab = first_lanterns()
  wait(20s)
  tab.click("Select Puddle")
  tab.resize(1000, 700, pixel_ratio: 4.0)
  wait(250ms)
  expect is_green_at(tab, 122.5) and not is_green_at(tab, 124.7)
}

// The gale is from 202 degrees now. Straight in, Thistledown would land near second 10, when it's
// from 215, and the green reaches some 25 degrees to either side of that.
test "the meadow's edge is green for the wind on arrival, and not for the wind now" {
  tab = play("The Turning Gale")
  wait(1s)
  tab.click("Select Thistledown")
  wait(250ms)
  expect [182.0, 200.0, 234.0, 250.0].map(bearing => is_green_at(tab, bearing))
    == [false, true, true, false]

  // This detour puts the landing off to second 37, when the gale is from 255.
  sketch(tab, [(890.0, 462.0), (900.0, 60.0), (100.0, 60.0)])
  wait(250ms)
  expect is_green_at(tab, 270.0) and not is_green_at(tab, 200.0)
}

fn is_green_at(tab: BrowserTab, bearing: F64) -> Bool {
  spot = toward(bearing) * 62.0
  is_like(color_at(tab, (meadow.0 + spot.x, meadow.1 + spot.y)), 141, 255, 176)
}

test "a second finger can give an order while the first draws" {
  tab = first_lanterns()
  touch(tab, [thistledown, east_of_meadow, meadow])
  tab.finger_down("Slow", 10.0, 10.0, finger: 2)
  tab.finger_up(finger: 2)
  expect text_of(tab, ".plan") == "Lands in 17 s ★★★★★" and tab.count(css("#sky.dragging")) == 1
}

test "a last run can be drawn again" {
  set_time_limit(120s)
  tab = first_lanterns()
  draw(tab, [thistledown, east_of_meadow, meadow])
  wait(11500ms)
  sketch(tab, [(526.0, 390.0), meadow])
  expect first_plan(tab) == "Lands in 1 s ★★★★★"
  move_to(tab, (700.0, 390.0))
  expect first_plan(tab) == "Path doesn't end on the meadow"
  tab.press("escape")
  tab.pointer_up()

  draw(tab, [(526.0, 390.0), (500.0, 420.0), (470.0, 380.0)])
  wait(1s)
  expect text_of(tab, "#stalls") == "1 of 3 taken"
}

test "a tap after an abort gives no path, and a drag gives a last run" {
  set_time_limit(120s)
  tab = first_lanterns()
  draw(tab, [thistledown, north_of_meadow, meadow])
  wait(12s)
  draw(tab, [(480.0, 338.0)])
  expect first_plan(tab) == "Aborted: crosswind 8 kn, limit 7" and tab.count(css(".selected")) == 1
  draw(tab, [(480.0, 338.0), meadow])
  expect first_plan(tab) == "Will abort: crosswind 8 kn, limit 7"
}
