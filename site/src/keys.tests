import test_tabs { BrowserTab, css, wait }
import ./player {
  Point, draw, east_of_meadow, first_lanterns, first_plan, meadow, north_of_meadow, orders_shown,
  press_keys, text_of, thistledown,
}

with test_tabs

test "a mount can be landed with the keyboard alone" {
  tab = first_lanterns()
  tab.press("n")
  tab.press("right")
  expect text_of(tab, ".plan").ends_with("★★★★★")
  tab.press("enter")
  wait(14s)
  expect text_of(tab, "#stalls") == "1 of 3 taken"
}

test "while a path is shaped, Space presses the button that has the focus, but Enter flies it" {
  tab = first_lanterns()
  press_keys(tab, ["n", "left"])
  tab.press_in("Slow", "space")
  expect text_of(tab, ".caption").ends_with("Esc drops it")
  tab.press_in("Swift", "enter")
  expect text_of(tab, ".caption") == "" and text_of(tab, ".plan").starts_with("Lands in")
  expect orders_shown(tab) == "Middle | Slow"
}

// The path ends in a corner after about 5.5 seconds, and the horse is outside for the next three.
test "a mount that turns round outside the map can still be landed with its card and the keys" {
  tab = first_lanterns()
  draw(tab, [thistledown, (826.0, 134.0), (946.0, 14.0)])
  wait(6500ms)
  expect text_of(tab, ".plan") == "Circling, and needs a path"
  tab.click("Select Thistledown")
  press_keys(tab, ["left", "enter"])
  expect text_of(tab, ".plan").starts_with("Lands in")
}

// The spot is 490 units off, which takes the horse 205 ticks.
test "a horse that's too high to be drawn straight in is offered a way in that lands" {
  set_time_limit(120s)
  tab = first_lanterns()
  spot = (550.0, 390.0)
  draw(tab, [thistledown, spot])
  wait(10250ms)
  draw(tab, [spot, meadow])
  expect text_of(tab, ".plan.bad") == "Too high to land: draw a longer way in"
  tab.press("c")
  tab.press("left")
  expect text_of(tab, ".plan") == "Lands in 5 s ★★★★★"
  tab.press("enter")
  wait(5s)
  expect text_of(tab, "#stalls") == "1 of 3 taken"
}

// Fifteen presses swing the approach through a right angle.
test "the arrows swing an approach across the wind, and Escape drops it" {
  tab = first_lanterns()
  tab.click("Select Thistledown")
  for _ in 0..=15 { tab.press("left") }
  expect text_of(tab, ".plan") == "Will abort: crosswind 8 kn, limit 7"
  wait(3s)
  expect text_of(tab, ".strength") == "tires in 49 s"
  tab.press("escape")
  wait(3s)
  expect text_of(tab, ".plan") == "Circling, and needs a path"
  expect text_of(tab, ".strength") == "tires in 46 s"
}

test "N goes round the mounts in the sky, and a draft doesn't pass from one to the next" {
  tab = first_lanterns()
  wait(13s)
  tab.press("n")
  tab.press("up")
  tab.press("n")
  expect text_of(tab, ".selected strong") == "Old Cinder"
  tab.press("enter")
  expect text_of(tab, ".plan") == "Circling, and needs a path | Circling, and needs a path"
  tab.press("n")
  expect text_of(tab, ".selected strong") == "Thistledown"
}

// Thistledown is on a good approach when the player changes their mind.
test "however the mouse can end an approach, the keyboard can too" {
  set_time_limit(120s)
  (path, keys, fate): (List<Point>, List<Text>, Text) = each(
    ([east_of_meadow, meadow], ["up", "up", "enter"], "housed"),
    (
      [north_of_meadow, meadow],
      List.filled(16, "left") + ["enter"],
      "Aborted: crosswind 8 kn, limit 7",
    ),
    ([(860.0, 80.0)], ["c"], "Circling, and needs a path"),
  )
  tab = first_lanterns()
  draw(tab, [thistledown, east_of_meadow, meadow])
  if each("mouse", "keys") == "mouse" {
    draw(tab, [thistledown] + path)
  } else {
    press_keys(tab, keys)
  }

  wait(17s)
  is_housed = text_of(tab, "#stalls") == "1 of 3 taken"
  expect fate == if is_housed { "housed" } else { first_plan(tab) }
}

test "a held key goes on moving the selection or the approach, and does anything else just once" {
  set_time_limit(120s)
  tab = first_lanterns()
  wait(13s)
  for command in commands {
    tab.click("Select Thistledown")
    tab.press("up")
    tab.key_down(command.keys)
    before = what_shows(tab)
    tab.key_repeat(command.keys)
    tab.key_up(command.keys)
    should_repeat = command.keys is "n" | "left" | "right" | "up" | "down"
    expect (command.keys, what_shows(tab) != before) == (command.keys, should_repeat)
  }
}

fn what_shows(tab: BrowserTab) -> List<Text> {
  approach = if tab.count(css(".side-view")) == 1 {
    tab.attribute(css(".side-view polyline"), "points")
  } else {
    none
  }

  [
    text_of(tab, ".selected strong"),
    text_of(tab, ".controls [aria-pressed=true]"),
    text_of(tab, ".controls"),
    approach else "",
  ]
}
