import test_tabs { BrowserTab, css, wait }
import ./player {
  draw, east_of_meadow, first_lanterns, meadow, north_of_meadow, text_of, thistledown,
}

with test_tabs

// In First Lanterns these are where the dragon and the goose are, a second after each appears.
const old_cinder = (914.0, 754.0)
const puddle = (910.0, 466.0)

fn bar_of(tab: BrowserTab, gauge: Int) -> Text {
  tab.attribute(css(".mount:last-child .gauge:nth-child({gauge}) i"), "style") else ""
}

// In 8 knots from 270, the dragon heads 310 and feels 8 × sin 40° = 5, and the goose heads 280 and
// feels 8 × sin 10° = 1.
test "each kind's card shows its own limits, and its bars end at them" {
  tab = first_lanterns()
  expect text_of(tab, ".mount:last-child .gauge") == "Wake 0 / 35 | Crosswind 5 / 7"
  expect bar_of(tab, 1) == "width: 0%;" and bar_of(tab, 2) == "width: 71%;"
  wait(13s)
  expect text_of(tab, ".mount:last-child .gauge") == "Wake 0 / 70 | Crosswind 5 / 12"
  expect bar_of(tab, 2) == "width: 41%;"
  wait(7s)
  expect text_of(tab, ".mount:last-child .gauge") == "Wake 0 / 15 | Crosswind 1 / 4"
  expect bar_of(tab, 2) == "width: 25%;"

  // With all three aloft, each keeps its own.
  limits = tab.texts(css(".gauge")).map(gauge => gauge.cut('/').1?.trim() else "")
  expect limits == ["35", "7", "70", "12", "15", "4"]
}

test "the limit that a card shows is the one that its mount keeps to" {
  tab = first_lanterns()
  wait(13s)
  draw(tab, [old_cinder, (480.0, 600.0), meadow])
  expect text_of(tab, ".selected .plan").starts_with("Lands in")
  tab.click("Send on to the next inn")
  wait(7s)
  draw(tab, [puddle, (800.0, 390.0), (640.0, 230.0), meadow])
  expect text_of(tab, ".selected .plan") == "Will abort: crosswind 6 kn, limit 4"
}

// The path is about 605 units long, so the horse is over the meadow from second 11.3 to 12.6.
test "the wake gauge counts all along an approach, and the crosswind only over the meadow" {
  tab = first_lanterns()
  expect text_of(tab, ".mount:first-child .counts") == ""
  draw(tab, [thistledown, east_of_meadow, meadow])
  wait(10500ms)
  expect text_of(tab, ".mount:first-child .counts") == "Wake 0 / 35"
  wait(1500ms)
  expect text_of(tab, ".mount:first-child .counts") == "Wake 0 / 35 | Crosswind 0 / 7"
}

test "the wake gauge counts on a path that stops short, whose forecast warns of a wake" {
  set_time_limit(120s)
  tab = first_lanterns()
  wait(13s)
  draw(tab, [old_cinder, (800.0, 600.0), (800.0, 300.0)])
  expect text_of(tab, ".selected .plan") == "Path doesn't end on the meadow"
  wait(7s)
  draw(tab, [puddle, (700.0, 520.0)])
  expect text_of(tab, ".selected .plan")
    == "Path doesn't end on the meadow. Old Cinder's wake will cost a star"
  expect text_of(tab, ".selected .counts") == "Wake 0 / 15"
}
