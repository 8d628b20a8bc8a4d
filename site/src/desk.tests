import test_tabs { becomes_true, css, wait }
import ./player {
  draw, east_of_meadow, first_lanterns, first_plan, leave_early, meadow, move_to, north_of_meadow,
  old_cinder, puddle, send_on, sketch, text_of, thistledown,
}

with test_tabs

// The path is about 605 units long, and a horse flies 48 in a second.
test "the forecast follows the pointer, and then comes true" {
  tab = first_lanterns()
  sketch(tab, [thistledown, east_of_meadow])
  expect text_of(tab, ".plan") == "Path doesn't end on the meadow"
  move_to(tab, meadow)
  expect text_of(tab, ".plan") == "Lands in 13 s ★★★★★"
  tab.pointer_up()
  wait(12s)
  expect first_plan(tab) == "Lands in 1 s ★★★★★"
  wait(1s)
  expect text_of(tab, "#stalls") == "1 of 3 taken"
}

test "an abort is foretold, is explained, and can be followed by a landing" {
  tab = first_lanterns()
  draw(tab, [thistledown, north_of_meadow, meadow])
  expect text_of(tab, ".plan") == "Will abort: crosswind 8 kn, limit 7"
  wait(12500ms)
  expect first_plan(tab) == "Aborted: crosswind 8 kn, limit 7"
  draw(tab, [(480.0, 350.0), (300.0, 390.0), meadow])
  expect first_plan(tab) == "Lands in 8 s ★★★★☆"
}

test "a goose that follows a dragon in is warned of its wake, by name and from the side" {
  set_time_limit(120s)
  tab = first_lanterns()
  wait(13s)
  draw(tab, [old_cinder, (800.0, 390.0), east_of_meadow, meadow])
  wait(7s)
  sketch(tab, [puddle, (800.0, 390.0), meadow])
  expect text_of(tab, ".selected .plan") == "Will abort: Old Cinder's wake 21, limit 15"
  expect tab.count(css(".layers .too-rough")) > 0

  // It flies on regardless, and its gauge is over the limit of 15 when it aborts.
  tab.pointer_up()
  expect becomes_true(12s, () => text_of(tab, ".news").starts_with("Puddle aborted: Old Cinder's"))
  expect (tab.texts(css(".selected .gauge b"))[0].to_int() else 0) > 15
  expect text_of(tab, ".news") == "Puddle aborted: Old Cinder's wake 21, limit 15."
}

test "sending a mount on takes it out of the sky, even in the middle of a pause" {
  tab = first_lanterns()
  tab.click("Pause")
  send_on(tab, "Thistledown")
  expect tab.count(css(".mount")) == 0
  expect text_of(tab, ".news") == "Thistledown: diverted, sent on."
}

test "leaving in the middle of an evening and coming back starts it afresh" {
  tab = first_lanterns()
  draw(tab, [thistledown, east_of_meadow, meadow])
  tab.click("Pause")
  leave_early(tab)
  tab.click("Play First Lanterns")
  wait(1s)
  expect text_of(tab, ".plan") == "Circling, and needs a path"
  expect tab.count(css(".selected")) == 0
}
