import test_tabs { BrowserTab, wait }
import ./player {
  color_at, first_lanterns, hold, is_like, meadow, move_to, play, press_keys, sketch, text_of,
}

with test_tabs

const spoiled = "Spoils Puddle's landing"

// It's paused at second 21. Puddle is on the keyboard's first offer, and Old Cinder is selected.
// The dragon's own first offer crosses ahead of the goose, unless it's flown Slow.
fn puddle_on_approach() -> BrowserTab {
  tab = first_lanterns()
  wait(20s)
  tab.press("p")
  tab.click("Select Puddle")
  press_keys(tab, ["left", "enter"])
  tab.click("Select Old Cinder")
  tab
}

fn warning(tab: BrowserTab) -> Text { text_of(tab, ".selected .harm") }
fn puddles_plan(tab: BrowserTab) -> Text { text_of(tab, ".mount:last-child .plan") }

// A warning is in orange, on the last row of the words above the meadow.
fn is_warning_on_map(tab: BrowserTab) -> Bool {
  wait(250ms)
  List
    .filled_by(20, i => 400.0 + F64(i) * 1.6)
    .any(x => is_like(color_at(tab, (x, 284.0)), 255, 157, 77))
}

test "a path's warning shows on the card and the map, follows an order, and comes true" {
  set_time_limit(120s)
  tab = puddle_on_approach()
  tab.press("left")
  expect text_of(tab, ".selected .plan").starts_with("Lands in")
  expect warning(tab) == spoiled and is_warning_on_map(tab)
  tab.press("4")
  expect warning(tab) == "" and not is_warning_on_map(tab)
  tab.press("5")
  expect warning(tab) == spoiled

  press_keys(tab, ["enter", "p", "h"])
  expect warning(tab) == "" and puddles_plan(tab).starts_with("Will abort: Old Cinder's wake")
  wait(5s)
  expect puddles_plan(tab).starts_with("Aborted: Old Cinder's wake")
}

test "a dragged path's warning follows the pointer" {
  set_time_limit(120s)
  tab = puddle_on_approach()
  sketch(tab, [(650.0, 680.0), (610.0, 620.0)])
  expect text_of(tab, ".selected strong") == "Old Cinder" and warning(tab) == ""
  move_to(tab, meadow)
  expect warning(tab) == spoiled
  tab.press("escape")
  expect warning(tab) == "" and puddles_plan(tab).starts_with("Lands in")
}

test "an order's warning shows for three seconds of play, and a pause or a held key keeps it" {
  set_time_limit(120s)
  tab = puddle_on_approach()
  press_keys(tab, ["4", "left", "enter"])
  hold(tab, "5", 1)
  wait(4s)
  expect warning(tab) == spoiled and is_warning_on_map(tab)
  tab.press("p")
  wait(2750ms)
  expect warning(tab) == spoiled
  wait(250ms)
  expect warning(tab) == "" and not is_warning_on_map(tab)
}

test "the next order, path, call off or selection ends an order's warning" {
  set_time_limit(120s)
  tab = puddle_on_approach()
  for key in ["3", "left", "c", "n"] {
    tab.click("Select Old Cinder")
    press_keys(tab, ["2", "4", "left", "enter", "5"])
    expect warning(tab) == spoiled
    tab.press(key)
    expect (key, warning(tab)) == (key, "")
  }
}

test "once a path is dropped, an order that was given under it is judged without it" {
  set_time_limit(120s)
  tab = puddle_on_approach()

  // The harm goes with the path.
  press_keys(tab, ["4", "left", "5"])
  expect warning(tab) == spoiled
  tab.press("escape")
  expect warning(tab) == "" and puddles_plan(tab).starts_with("Lands in")

  // A wider way in would have avoided the harm.
  press_keys(tab, ["4", "left", "enter", "left"] + List.filled(10, "up") + ["5"])
  expect warning(tab) == "" and puddles_plan(tab).starts_with("Lands in")
  tab.press("escape")
  expect warning(tab) == spoiled and puddles_plan(tab).starts_with("Will abort")
}

test "a guest who has landed since the last path isn't taken to be spoiled by the next" {
  set_time_limit(120s)
  tab = first_lanterns()
  press_keys(tab, ["n", "left", "up", "up", "up", "up", "up", "up", "enter"])
  wait(12s)
  tab.click("Select Old Cinder")
  expect text_of(tab, "#stalls") == "0 of 3 taken"
  wait(6s)
  expect text_of(tab, "#stalls") == "1 of 3 taken"
  press_keys(tab, ["left", "4"])
  expect text_of(tab, ".selected .plan").starts_with("Lands in") and warning(tab) == ""
}

test "an order to a mount with no path is warned of too" {
  set_time_limit(120s)
  tab = play("Midsummer Fair")
  tab.press("h")
  wait(7s)
  tab.press("p")
  tab.click("Select Quill")
  press_keys(tab, ["left", "enter"])
  tab.click("Select Ember")
  expect not is_warning_on_map(tab)
  tab.click("Swift")
  expect text_of(tab, ".selected .plan") == "Circling, and needs a path"
  expect warning(tab) == "Spoils Quill's landing" and is_warning_on_map(tab)
}

test "a warning counts the others, and an order's shows under a draft that adds no harm of its own" {
  set_time_limit(120s)
  tab = puddle_on_approach()
  tab.click("Select Thistledown")
  press_keys(tab, ["4", "left", "enter", "n", "left"])
  expect warning(tab) == "Spoils Thistledown's landing (+1 more)"
  press_keys(tab, ["4", "enter", "left"])
  expect warning(tab) == ""
  tab.press("5")
  expect warning(tab) == "Spoils Thistledown's landing (+1 more)"
}
