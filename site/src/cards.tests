import test_tabs { BrowserTab, css, wait }
import ./player {
  color_at, draw, east_of_meadow, first_lanterns, is_like, meadow, old_cinder, orders_shown, puddle,
  text_of, thistledown,
}

with test_tabs

fn bar_of(tab: BrowserTab, gauge: Int) -> Text {
  tab.attribute(css(".mount:last-child .gauge:nth-child({gauge}) i"), "style") else ""
}

// Heading 230 degrees in 8 knots from 270, the crosswind is 8 × sin 40° = 5.
test "a card shows how long a mount has left, and the air that it feels beside its limits" {
  tab = first_lanterns()
  expect text_of(tab, ".mount strong") == "Thistledown"
  expect text_of(tab, ".strength") == "tires in 49 s"
  expect text_of(tab, ".gauge") == "Wake 0 / 35 | Crosswind 5 / 7"
  expect text_of(tab, ".plan") == "Circling, and needs a path"
  expect text_of(tab, "#to-come") == "2"
  wait(20s)
  expect text_of(tab, ".strength") == "tires in 29 s | tires in 52 s | tires in 44 s"
  expect text_of(tab, ".news") == "Puddle the goose is here."
  expect text_of(tab, "#to-come") == "0"
}

// In 8 knots from 270, the dragon heads 310 and feels 8 × sin 40° = 5, and the goose heads 280 and
// feels 8 × sin 10° = 1.
test "each kind's card shows its own limits, and its bars end at them" {
  tab = first_lanterns()
  expect text_of(tab, ".mount:last-child .gauge") == "Wake 0 / 35 | Crosswind 5 / 7"
  expect bar_of(tab, 1) == "width: 0%;" and bar_of(tab, 2) == "width: 71%;"
  wait(13s)
  expect text_of(tab, ".mount:last-child .gauge") == "Wake 0 / 70 | Crosswind 5 / 12"
  expect bar_of(tab, 2) == "width: 41%;"
  wait(7s)
  expect text_of(tab, ".mount:last-child .gauge") == "Wake 0 / 15 | Crosswind 1 / 4"
  expect bar_of(tab, 2) == "width: 25%;"

  // With all three aloft, each keeps its own.
  limits = tab.texts(css(".gauge")).map(gauge => gauge.cut('/').1?.trim() else "")
  expect limits == ["35", "7", "70", "12", "15", "4"]
}

test "the limit that a card shows is the one that its mount keeps to" {
  tab = first_lanterns()
  wait(13s)
  draw(tab, [old_cinder, (480.0, 600.0), meadow])
  expect text_of(tab, ".selected .plan").starts_with("Lands in")
  tab.click("Send on to the next inn")
  wait(7s)
  draw(tab, [puddle, (800.0, 390.0), (640.0, 230.0), meadow])
  expect text_of(tab, ".selected .plan") == "Will abort: crosswind 6 kn, limit 4"
}

// The path is about 605 units long, so the horse is over the meadow from second 11.3 to 12.6.
test "the wake gauge counts all along an approach, and the crosswind only over the meadow" {
  tab = first_lanterns()
  expect text_of(tab, ".mount:first-child .counts") == ""
  draw(tab, [thistledown, east_of_meadow, meadow])
  wait(10500ms)
  expect text_of(tab, ".mount:first-child .counts") == "Wake 0 / 35"
  wait(1500ms)
  expect text_of(tab, ".mount:first-child .counts") == "Wake 0 / 35 | Crosswind 0 / 7"
}

test "the wake gauge counts on a path that stops short, whose forecast warns of a wake" {
  set_time_limit(120s)
  tab = first_lanterns()
  wait(13s)
  draw(tab, [old_cinder, (800.0, 600.0), (800.0, 300.0)])
  expect text_of(tab, ".selected .plan") == "Path doesn't end on the meadow"
  wait(7s)
  draw(tab, [puddle, (700.0, 520.0)])
  expect text_of(tab, ".selected .plan")
    == "Path doesn't end on the meadow. Old Cinder's wake will cost a star"
  expect text_of(tab, ".selected .counts") == "Wake 0 / 15"
}

test "the six buttons and the six keys set the selected mount's orders, and no other's" {
  set_time_limit(120s)
  tab = first_lanterns()
  wait(13s)
  tab.press("3")
  expect tab.count(css(".orders")) == 0
  tab.click("Select Thistledown")
  expect text_of(tab, ".orders button") == "Low | Middle | High | Slow | Steady | Swift"
  expect orders_shown(tab) == "Middle | Steady"
  uses_keys = each(false, true)
  for (key, button, shown) in [
    ("1", "Low", "Low | Steady"), ("4", "Slow", "Low | Slow"), ("2", "Middle", "Middle | Slow"),
    ("5", "Steady", "Middle | Steady"), ("3", "High", "High | Steady"),
    ("6", "Swift", "High | Swift"),
  ] {
    if uses_keys { tab.press(key) } else { tab.click(button) }
    expect orders_shown(tab) == shown
  }

  tab.press("n")
  expect orders_shown(tab) == "Middle | Steady"
  tab.press("n")
  expect orders_shown(tab) == "High | Swift"
}

test "a card gives the time left at the present pace, and a pause makes a change of mind free" {
  set_time_limit(120s)
  tab = first_lanterns()
  wait(9s)
  tab.click("Pause")
  tab.click("Select Thistledown")
  for (pace, seconds) in [("Swift", 20), ("Steady", 40), ("Slow", 40), ("Swift", 20)] {
    tab.click(pace)
    expect text_of(tab, ".selected .strength") == "tires in {seconds} s"
  }

  tab.click("Resume")
  wait(10s)
  expect text_of(tab, ".selected .strength") == "tires in 10 s"
    and tab.count(css(".strength.bad")) == 0
  tab.click("Steady")
  expect text_of(tab, ".selected .strength") == "tires in 20 s"
}

// The bar under Thistledown's name starts at (256, 244) at second 34, and at (334, 190) at 36.
test "the time left and the bar under the name both turn red when strength runs low" {
  set_time_limit(120s)
  tab = first_lanterns()
  wait(33s)
  expect text_of(tab, "#card-0 .strength") == "tires in 16 s"
    and text_of(tab, ".strength.bad") == ""
  expect is_like(color_at(tab, (256.0, 244.0)), 159, 220, 255)
  wait(2s)
  expect text_of(tab, ".strength.bad") == "tires in 14 s"
  expect is_like(color_at(tab, (334.0, 190.0)), 255, 112, 136)
}

test "an order keeps the path and any that's being shaped, and Escape doesn't undo it" {
  tab = first_lanterns()
  draw(tab, [thistledown, east_of_meadow, meadow])
  tab.click("Swift")
  expect text_of(tab, ".plan") == "Lands in 10 s ★★★★★"
  for _ in 0..=15 { tab.press("left") }
  tab.click("Slow")
  expect text_of(tab, ".plan") == "Will abort: crosswind 8 kn, limit 7"
  tab.press("escape")
  expect text_of(tab, ".plan") == "Lands in 17 s ★★★★★" and orders_shown(tab) == "Middle | Slow"
}
