import test_tabs { becomes_true, css, wait }
import ./player {
  draw, east_of_meadow, first_lanterns, first_plan, leave_early, meadow, move_to, north_of_meadow,
  old_cinder, play, puddle, send_on, sketch, text_of, thistledown,
}

with test_tabs

// Heading 230 degrees in 8 knots from 270, the crosswind is 8 × sin 40° = 5.
test "a card shows how long a mount has left, and the air that it feels beside its limits" {
  tab = first_lanterns()
  expect text_of(tab, ".mount strong") == "Thistledown"
  expect text_of(tab, ".strength") == "tires in 49 s"
  expect text_of(tab, ".gauge") == "Wake 0 / 35 | Crosswind 5 / 7"
  expect text_of(tab, ".plan") == "Circling, and needs a path"
  expect text_of(tab, "#to-come") == "2"
  wait(20s)
  expect text_of(tab, ".strength") == "tires in 29 s | tires in 52 s | tires in 44 s"
  expect text_of(tab, ".news") == "Puddle the goose is here."
  expect text_of(tab, "#to-come") == "0"
}

// The path is about 605 units long, and a horse flies 48 in a second.
test "the forecast follows the pointer, and then comes true" {
  tab = first_lanterns()
  sketch(tab, [thistledown, east_of_meadow])
  expect text_of(tab, ".plan") == "Path doesn't end on the meadow"
  move_to(tab, meadow)
  expect text_of(tab, ".plan") == "Lands in 13 s ★★★★★"
  tab.pointer_up()
  wait(12s)
  expect first_plan(tab) == "Lands in 1 s ★★★★★"
  wait(1s)
  expect text_of(tab, "#stalls") == "1 of 3 taken"
}

test "an abort is foretold, is explained, and can be followed by a landing" {
  tab = first_lanterns()
  draw(tab, [thistledown, north_of_meadow, meadow])
  expect text_of(tab, ".plan") == "Will abort: crosswind 8 kn, limit 7"
  wait(12500ms)
  expect first_plan(tab) == "Aborted: crosswind 8 kn, limit 7"
  draw(tab, [(480.0, 350.0), (300.0, 390.0), meadow])
  expect first_plan(tab) == "Lands in 8 s ★★★★☆"
}

test "the side view runs from Middle to the ground, with no wake in an empty sky" {
  tab = first_lanterns()
  draw(tab, [thistledown, east_of_meadow, meadow])
  points = tab.attribute(css(".side-view polyline"), "points") else ""
  expect points.starts_with("0,20 ") and points.ends_with(" 280,52")
  expect tab.count(css(".layers rect")) == 0
}

// The path is about 437 long and the view 280 wide, so 210 to go is at 145, and 300 would be at 88.
test "the side view shows a goose level until 210 to go, and then on one slope" {
  set_time_limit(120s)
  tab = first_lanterns()
  wait(13s)
  send_on(tab, "Old Cinder")
  wait(7s)
  draw(tab, [puddle, meadow])
  points = tab.attribute(css(".side-view polyline"), "points") else ""
  expect points.starts_with("0,20 ") and points.ends_with(" 280,52")
  for point in points.split(' ') {
    [x, y] = point.split(',').list().filter_map(it => it.to_float()) else panic("it's a point")
    expect y.is_near(20.0 + 32.0 * max(x - 145.0, 0.0) / 135.0, 0.5)
  }
}

test "a goose that follows a dragon in is warned of its wake, by name and from the side" {
  set_time_limit(120s)
  tab = first_lanterns()
  wait(13s)
  draw(tab, [old_cinder, (800.0, 390.0), east_of_meadow, meadow])
  wait(7s)
  sketch(tab, [puddle, (800.0, 390.0), meadow])
  expect text_of(tab, ".selected .plan") == "Will abort: Old Cinder's wake 21, limit 15"
  expect tab.count(css(".layers .too-rough")) > 0

  // It flies on regardless, and its gauge is over the limit of 15 when it aborts.
  tab.pointer_up()
  expect becomes_true(12s, () => text_of(tab, ".news").starts_with("Puddle aborted: Old Cinder's"))
  expect (tab.texts(css(".selected .gauge b"))[0].to_int() else 0) > 15
  expect text_of(tab, ".news") == "Puddle aborted: Old Cinder's wake 21, limit 15."
}

test "sending a mount on takes it out of the sky, even in the middle of a pause" {
  tab = first_lanterns()
  tab.click("Pause")
  send_on(tab, "Thistledown")
  expect tab.count(css(".mount")) == 0
  expect text_of(tab, ".news") == "Thistledown: diverted, sent on."
}

test "leaving in the middle of an evening and coming back starts it afresh" {
  tab = first_lanterns()
  draw(tab, [thistledown, east_of_meadow, meadow])
  tab.click("Pause")
  leave_early(tab)
  tab.click("Play First Lanterns")
  wait(1s)
  expect text_of(tab, ".plan") == "Circling, and needs a path"
  expect tab.count(css(".selected")) == 0
}

test "the note under the cards and the help both give the rules of paths and wakes" {
  tab = first_lanterns()
  note = text_of(tab, ".footnote")
  expect note.contains("Wake counts on any drawn path")
  tab.click("How to play")
  help = text_of(tab, ".help p")
  expect help.contains("They count on any path that you draw")
  for words in [note, help] {
    expect words.contains("at least twice as long as the mount is high")
    expect words.lower_ascii().contains("only an approach can abort")
  }
}

// The view's top is 0 and its ground 52, so with Middle at 20, Low is at 32.8 and High at 7.2.
test "the side view shows a mount at its true height, with room above High" {
  tab = first_lanterns()
  draw(tab, [thistledown, east_of_meadow, meadow])
  (level, y) = each(("Low", 32.8), ("High", 7.2))
  tab.click(level)
  wait(4s)
  dot = tab.attribute(css(".side-view circle"), "cy")?.to_float() else panic("there's a dot")
  expect dot.is_near(y, 0.001)
  view = tab.bounding_box(css(".side-view"))
  expect tab.bounding_box(css(".side-view circle")).y > view.y
  expect tab.bounding_box(css(".side-view polyline")).y > view.y
}

test "the help gives the rules of orders and warnings, and their keys" {
  tab = first_lanterns()
  tab.click("How to play")
  help = text_of(tab, ".help p")
  for words in [
    "Low ▼ is a height of 60, Middle is 100, and High ▲ is 140",
    "Horses and dragons do that with 300 to go",
    "A goose waits until 210 to go, or until what's left is twice its height, if that comes first",
    "Slow « is three quarters of Steady, and Swift » is five quarters",
    "Swift uses up strength twice as fast",
    "gold above Middle",
    "spoil another's landing or cost it a star",
  ] {
    expect help.contains(words)
  }

  tab.click(css("summary"))
  expect tab.is_visible("Order it Low") and tab.is_visible("Order it Swift")
}
