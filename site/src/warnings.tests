import test_tabs { BrowserTab, wait }
import ./player {
  color_at, first_lanterns, hold, is_like, meadow, move_to, play, press_keys, sketch, text_of,
}

with test_tabs

const spoiled = "Spoils Puddle's landing"

// It's paused at second 21. Puddle is on the keyboard's first offer, and Old Cinder is selected.
// The dragon's own first offer crosses ahead of the goose, unless it's flown Slow.
fn puddle_on_approach() -> BrowserTab {
  tab = first_lanterns()
  wait(20s)
  tab.press("p")
  tab.click("Select Puddle")
  press_keys(tab, ["left", "enter"])
  tab.click("Select Old Cinder")
  tab
}

fn warning(tab: BrowserTab) -> Text { text_of(tab, ".selected .harm") }
fn puddles_plan(tab: BrowserTab) -> Text { text_of(tab, ".mount:last-child .plan") }

// A warning is in orange. The last row of the words above the meadow is at 284, and rows are 35
// apart.
fn is_warning_on_map(tab: BrowserTab, rows_up: Int = 0) -> Bool {
  wait(250ms)
  y = 284.0 - 35.0 * F64(rows_up)
  List
    .filled_by(20, i => 400.0 + F64(i) * 1.6)
    .any(x => is_like(color_at(tab, (x, y)), 255, 157, 77))
}

test "a path's warning shows on the card and the map, follows an order, and comes true" {
  set_time_limit(120s)
  tab = puddle_on_approach()
  tab.press("left")
  expect text_of(tab, ".selected .plan").starts_with("Lands in")
  expect warning(tab) == spoiled and is_warning_on_map(tab)
  tab.press("4")
  expect warning(tab) == "" and not is_warning_on_map(tab)
  tab.press("5")
  expect warning(tab) == spoiled

  press_keys(tab, ["enter", "p", "h"])
  expect warning(tab) == "" and puddles_plan(tab).starts_with("Will abort: Old Cinder's wake")
  wait(5s)
  expect puddles_plan(tab).starts_with("Aborted: Old Cinder's wake")
}

test "a dragged path's warning follows the pointer" {
  set_time_limit(120s)
  tab = puddle_on_approach()
  sketch(tab, [(650.0, 680.0), (610.0, 620.0)])
  expect text_of(tab, ".selected strong") == "Old Cinder" and warning(tab) == ""
  move_to(tab, meadow)
  expect warning(tab) == spoiled
  tab.press("escape")
  expect warning(tab) == "" and puddles_plan(tab).starts_with("Lands in")
}

test "an order's warning shows for three seconds of play, and a pause or a held key keeps it" {
  set_time_limit(120s)
  tab = puddle_on_approach()
  press_keys(tab, ["4", "left", "enter"])
  hold(tab, "5", 1)
  wait(4s)
  expect warning(tab) == spoiled and is_warning_on_map(tab)
  tab.press("p")
  wait(2750ms)
  expect warning(tab) == spoiled
  wait(250ms)
  expect warning(tab) == "" and not is_warning_on_map(tab)
}

test "the next order, path, call off or selection ends an order's warning" {
  set_time_limit(120s)
  tab = puddle_on_approach()
  for key in ["3", "left", "c", "n"] {
    tab.click("Select Old Cinder")
    press_keys(tab, ["2", "4", "left", "enter", "5"])
    expect warning(tab) == spoiled
    tab.press(key)
    expect (key, warning(tab)) == (key, "")
  }
}

test "once a path is dropped, an order that was given under it is judged without it" {
  set_time_limit(120s)
  tab = puddle_on_approach()

  // The harm goes with the path.
  press_keys(tab, ["4", "left", "5"])
  expect warning(tab) == spoiled
  tab.press("escape")
  expect warning(tab) == "" and puddles_plan(tab).starts_with("Lands in")

  // A wider way in would have avoided the harm.
  press_keys(tab, ["4", "left", "enter", "left"] + List.filled(10, "up") + ["5"])
  expect warning(tab) == "" and puddles_plan(tab).starts_with("Lands in")
  tab.press("escape")
  expect warning(tab) == spoiled and puddles_plan(tab).starts_with("Will abort")
}

test "a guest who has landed since the last path isn't taken to be spoiled by the next" {
  set_time_limit(120s)
  tab = first_lanterns()
  press_keys(tab, ["n", "left", "up", "up", "up", "up", "up", "up", "enter"])
  wait(12s)
  tab.click("Select Old Cinder")
  expect text_of(tab, "#stalls") == "0 of 3 taken"
  wait(6s)
  expect text_of(tab, "#stalls") == "1 of 3 taken"
  press_keys(tab, ["left", "4"])
  expect text_of(tab, ".selected .plan").starts_with("Lands in") and warning(tab) == ""
}

test "an order to a mount with no path is warned of too" {
  set_time_limit(120s)
  tab = play("Midsummer Fair")
  tab.press("h")
  wait(7s)
  tab.press("p")
  tab.click("Select Quill")
  press_keys(tab, ["left", "enter"])
  tab.click("Select Ember")
  expect not is_warning_on_map(tab)
  tab.click("Swift")
  expect text_of(tab, ".selected .plan") == "Circling, and needs a path"
  expect warning(tab) == "Spoils Quill's landing" and is_warning_on_map(tab)
}

test "a warning counts the others, and an order's shows under a draft that adds no harm of its own" {
  set_time_limit(120s)
  tab = puddle_on_approach()
  tab.click("Select Thistledown")
  press_keys(tab, ["4", "left", "enter", "n", "left"])
  expect warning(tab) == "Spoils Thistledown's landing (+1 more)"
  press_keys(tab, ["4", "enter", "left"])
  expect warning(tab) == ""
  tab.press("5")
  expect warning(tab) == "Spoils Thistledown's landing (+1 more)"
}

test "a path's warning and an order's both show if they differ, each on its own row of the map" {
  set_time_limit(120s)
  tab = first_lanterns()
  wait(20s)
  press_keys(tab, ["p", "n", "n", "n", "left", "enter", "n", "4", "left", "enter"])
  press_keys(tab, ["n", "left", "up", "6"])
  expect text_of(tab, ".selected strong") == "Old Cinder"
  expect warning(tab) == "Spoils Puddle's landing (+1 more)"
  expect [0, 1, 2].map(row => is_warning_on_map(tab, rows_up: row)) == [true, false, false]
  tab.press("5")
  expect warning(tab) == "Spoils Thistledown's landing (+1 more). Spoils Thistledown's landing"
  expect [0, 1, 2].map(row => is_warning_on_map(tab, rows_up: row)) == [true, true, false]
}

// Old Cinder lands 1.75 seconds after its order. Each look at the map takes a quarter of a second.
test "an order's warning stays on the map for its three seconds, even if its mount lands" {
  set_time_limit(120s)
  tab = first_lanterns()
  wait(13s)
  press_keys(tab, ["n", "n", "left", "enter"])
  wait(14s)
  tab.click("Select Thistledown")
  press_keys(tab, ["left", "enter", "n", "6"])
  expect warning(tab) == "Spoils Thistledown's landing"
  wait(2500ms)
  expect text_of(tab, "#stalls") == "1 of 3 taken" and text_of(tab, ".selected") == ""
  expect is_warning_on_map(tab)
  expect not is_warning_on_map(tab)
}
