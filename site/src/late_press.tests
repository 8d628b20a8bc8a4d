// The report's buttons come up where the evening's were, in the way of a press that's a moment
// late.
import test_tabs { BrowserTab, css, wait }
import ./player { first_lanterns, text_of }

with test_tabs

// Each of these throws the report away, and leads to a screen with this heading.
const ways_out: List<(Text, Text)> = [
  ("Again", "First Lanterns"),
  ("Next evening", "The Goose Post"),
  ("Menu", "Landing the Winged Horses"),
]

fn has_report(tab: BrowserTab) -> Bool { tab.count(css("#ribbons")) == 1 }

// Hurry is left on, so that the evening's clock runs faster than the real one.
fn fresh_report() -> BrowserTab {
  tab = first_lanterns()
  tab.click("Hurry")
  wait(21s)
  expect not has_report(tab)
  while not has_report(tab) { wait(50ms) }
  tab
}

fn click_on(tab: BrowserTab, label: Str) {
  tab.point_at(label, 10.0, 10.0)
  tab.pointer_down()
  tab.pointer_up()
}

test "a click a quarter of a second into the report does nothing, and a later one works" {
  set_time_limit(120s)
  (label, heading) = ways_out[each(0..3)]
  tab = fresh_report()
  wait(250ms)
  click_on(tab, label)
  wait(5s)
  expect has_report(tab)
  click_on(tab, label)
  expect not has_report(tab) and text_of(tab, "h1") == heading
}
