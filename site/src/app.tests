import test_tabs { BrowserTab, TestColor, css, open_blank_tab, wait }
import time
import ./helpers { run_to }
import ./nights { season }
import ./player {
  color_at, draw, east_of_meadow, first_lanterns, first_plan, leave_early, meadow, open_page, play,
  press_keys, sketch, text_of, thistledown,
}

with test_tabs

fn wind(tab: BrowserTab) -> Text { text_of(tab, "#wind") }

test "the first landing in README.md works, by mouse or keys, at any time in the first ten seconds" {
  set_time_limit(120s)
  second = each(1, 4, 7, 10)
  var evening = season[0].begin()
  run_to(edit evening, second)
  horse = evening.guests[0].flight.place.position

  tab = play("First Lanterns")
  wait(1s * second)
  uses_keys = each(false, true)
  if uses_keys {
    press_keys(tab, ["n", "left"])
  } else {
    sketch(tab, [(horse.x, horse.y), east_of_meadow, meadow])
  }

  expect first_plan(tab).starts_with("Lands in") and first_plan(tab).ends_with("★★★★★")
  if uses_keys { tab.press("enter") } else { tab.pointer_up() }
  wait(14s)
  expect text_of(tab, "#stalls") == "1 of 3 taken"
}

// The gale gusts to 19 knots after 5.75 seconds, and drops to 11 after 17.25.
test "the wind changes as time passes, which Pause stops and Hurry triples" {
  tab = play("The Turning Gale")
  expect wind(tab) == "15 kn from the south"
  wait(6s)
  expect wind(tab) == "19 kn from the south-west"
  tab.click("Pause")
  wait(5s)
  expect wind(tab) == "19 kn from the south-west"
  tab.click("Resume")
  tab.click("Hurry")
  wait(4s)
  expect wind(tab) == "11 kn from the south-west"
}

test "the first evening advises on whoever needs a path, and later evenings don't" {
  tab = first_lanterns()
  expect text_of(tab, ".caption") == "Drag a path from Thistledown to the meadow."
  draw(tab, [thistledown, east_of_meadow, meadow])
  expect text_of(tab, ".caption") == ""
  wait(13s)
  expect text_of(tab, ".caption").starts_with("Old Cinder leaves a huge wake.")
  leave_early(tab)
  tab.click("Play The Goose Post")
  wait(1s)
  expect text_of(tab, ".caption") == ""
}

test "the demo behind the menu ends in no report, and earns no rating" {
  set_time_limit(120s)
  tab = open_page()
  wait(90s)
  expect tab.is_visible("Play Midsummer Fair") and tab.stored_keys(:local).is_empty()
}

// The demo's mounts circle across this line, and so do their wakes.
fn colors_across_sky(tab: BrowserTab) -> List<TestColor> {
  List.filled_by(32, i => color_at(tab, (15.0 + 30.0 * F64(i), 200.0)))
}

test "with reduced motion the demo stands still, but an evening runs" {
  set_time_limit(120s)
  is_reduced = each(true, false)
  tab = open_page()
  tab.set_reduced_motion(is_reduced)
  wait(1s)
  before = colors_across_sky(tab)
  wait(5s)
  expect (colors_across_sky(tab) == before) == is_reduced
  tab.click("Play First Lanterns")
  wait(3s)
  expect text_of(tab, ".strength") == "tires in 47 s"
}

test "the menu's last evening is today's" {
  tab = open_page()
  tab.click(css(".nights li:last-child button"))
  expect text_of(tab, "h1") == "The Sky of {time.date(Clock.now())}"
  expect text_of(tab, "#stalls") == "0 of 12 taken"
}

// The clock starts just after 09:00 UTC on 1 March, which is 18:00 in Tokyo and 23:00 the day
// before in Honolulu.
test "the daily evening follows the player's own date, however long the menu has been open" {
  set_time_limit(120s)
  (zone, days) = each(
    ("UTC", ["03-01", "03-01", "03-01", "03-02"]),
    ("Asia/Tokyo", ["03-01", "03-01", "03-02", "03-03"]),
    ("Pacific/Honolulu", ["02-28", "03-01", "03-01", "03-02"]),
  )
  tab = open_blank_tab()
  tab.set_time_zone(zone)
  tab.visit("/")
  tab.set_frame_rate(4)
  for i, time_away in [0s, 2h, 5h, 24h] {
    tab.hide()
    wait(time_away)
    tab.show()
    wait(2s)
    expect text_of(tab, ".nights li:last-child strong") == "The Sky of 2027-{days[i]}"
  }

  tab.click(css(".nights li:last-child button"))
  expect text_of(tab, "h1") == "The Sky of 2027-{days[3]}"
}

test "on a phone nothing overflows, and the map and its controls share the first screen" {
  tab = open_page()
  tab.resize(360, 640)
  expect not tab.overflows_horizontally(css("html"))
  expect not tab.overflows_horizontally(css("aside"))
  tab.click("Play Midsummer Fair")
  wait(10s)
  expect not tab.overflows_horizontally(css("html"))
  expect not tab.overflows_horizontally(css("aside"))
  map = tab.bounding_box(css("#sky"))
  pause = tab.bounding_box("Pause")
  expect map.y == 0.0 and map.height < pause.y and pause.y + pause.height < 640.0
}

test "no order of clicks and keys breaks the page" {
  set_time_limit(120s)
  tab = first_lanterns()
  tab.run_random_steps(60)
}
