import test_tabs { BrowserTab, css, wait }
import ./keys { commands }
import ./player {
  color_at, draw, east_of_meadow, first_lanterns, first_plan, is_like, meadow, move_to,
  north_of_meadow, on_screen, sketch, text_of, thistledown,
}

with test_tabs

fn lands_soon(tab: BrowserTab) -> Bool {
  wait(14s)
  text_of(tab, "#stalls") == "1 of 3 taken"
}

test "a horse that's dragged in along the wind gets a stall" {
  tab = first_lanterns()
  draw(tab, [thistledown, (780.0, 390.0), east_of_meadow, meadow])
  wait(250ms)
  expect is_like(color_at(tab, (600.0, 390.0)), 159, 220, 255)
  expect lands_soon(tab)
}

test "a horse that's dragged in across the wind doesn't" {
  tab = first_lanterns()
  draw(tab, [thistledown, north_of_meadow, meadow])
  expect not lands_soon(tab)
}

test "a drag that starts on empty sky does nothing" {
  tab = first_lanterns()
  draw(tab, [(700.0, 200.0), east_of_meadow, meadow])
  expect not lands_soon(tab)
}

test "the sky waits while a path is drawn" {
  tab = first_lanterns()
  sketch(tab, [thistledown, east_of_meadow])
  wait(55s)
  move_to(tab, meadow)
  tab.pointer_up()
  expect lands_soon(tab)
}

test "a tap beside a mount selects it, and leaves its route alone" {
  tab = first_lanterns()
  draw(tab, [thistledown, east_of_meadow, meadow])
  draw(tab, [(860.0, 42.0), (857.0, 42.0)])
  expect lands_soon(tab)
}

test "Escape drops a path in mid-drag, and the old route stands" {
  tab = first_lanterns()
  draw(tab, [thistledown, east_of_meadow, meadow])
  sketch(tab, [thistledown, north_of_meadow])
  tab.press("escape")
  move_to(tab, meadow)
  tab.pointer_up()
  expect lands_soon(tab)
}

// Each key is pressed twice, which puts Pause and Hurry back as they were. The path is just under
// 600 units long, which takes 17 seconds at Slow, and 10 at Swift.
test "no key but Escape takes a path from under the pointer" {
  set_time_limit(120s)
  tab = first_lanterns()
  sketch(tab, [thistledown, east_of_meadow, meadow])
  for command in commands.filter(command => command.keys != "escape") {
    for _ in 0..2 { tab.press(command.keys) }
    seconds = match command.keys {
      "4" => 17
      "6" | "p" | "h" => 10
      else => 13
    }

    expect (command.keys, text_of(tab, ".plan")) == (command.keys, "Lands in {seconds} s ★★★★★")
    expect tab.count(css("#sky.dragging")) == 1
  }

  tab.pointer_up()
  expect lands_soon(tab)
}

fn touch(tab: BrowserTab, points: [(F64, F64)], finger: Int = 1) {
  for i, point in points {
    (x, y) = on_screen(tab, point)
    if i == 0 {
      tab.finger_down(css("#sky"), x, y, finger: finger)
    } else {
      tab.finger_move(css("#sky"), x, y, finger: finger)
    }
  }
}

test "a second finger doesn't disturb the first" {
  tab = first_lanterns()
  touch(tab, [thistledown, east_of_meadow, meadow])
  touch(tab, [(100.0, 100.0), north_of_meadow], finger: 2)
  tab.finger_up(finger: 2)
  tab.finger_up()
  expect lands_soon(tab)
}

test "a touch that's canceled gives no route, and lets the clock run" {
  tab = first_lanterns()
  touch(tab, [thistledown, east_of_meadow, meadow])
  tab.cancel_touch()
  tab.click("Hurry")
  wait(4s)
  expect text_of(tab, "#stalls") == "0 of 3 taken"
  expect color_at(tab, thistledown).a < 200
}

test "a second finger can give an order while the first draws" {
  tab = first_lanterns()
  touch(tab, [thistledown, east_of_meadow, meadow])
  tab.finger_down("Slow", 10.0, 10.0, finger: 2)
  tab.finger_up(finger: 2)
  expect text_of(tab, ".plan") == "Lands in 17 s ★★★★★" and tab.count(css("#sky.dragging")) == 1
}

test "a last run can be drawn again" {
  set_time_limit(120s)
  tab = first_lanterns()
  draw(tab, [thistledown, east_of_meadow, meadow])
  wait(11500ms)
  sketch(tab, [(526.0, 390.0), meadow])
  expect first_plan(tab) == "Lands in 1 s ★★★★★"
  move_to(tab, (700.0, 390.0))
  expect first_plan(tab) == "Path doesn't end on the meadow"
  tab.press("escape")
  tab.pointer_up()

  draw(tab, [(526.0, 390.0), (500.0, 420.0), (470.0, 380.0)])
  wait(1s)
  expect text_of(tab, "#stalls") == "1 of 3 taken"
}

test "a tap after an abort gives no path, and a drag gives a last run" {
  set_time_limit(120s)
  tab = first_lanterns()
  draw(tab, [thistledown, north_of_meadow, meadow])
  wait(12s)
  draw(tab, [(480.0, 338.0)])
  expect first_plan(tab) == "Aborted: crosswind 8 kn, limit 7" and tab.count(css(".selected")) == 1
  draw(tab, [(480.0, 338.0), meadow])
  expect first_plan(tab) == "Will abort: crosswind 8 kn, limit 7"
}
