import test_tabs { BrowserTab, css, wait }
import ./player {
  first_lanterns, is_card_in_sight, is_in_sight, meadow, move_to, on_screen, orders_shown, play,
  press_keys, text_of,
}

with test_tabs

test "N brings the last card of a crowded sky into view, and then the first" {
  set_time_limit(120s)
  (width, height) = each((1280, 800), (390, 800))
  tab = play("Midsummer Fair")
  tab.resize(width, height)
  wait(40s)
  map = tab.bounding_box(css("#sky"))
  for _ in 0..13 { tab.press("n") }
  press_keys(tab, ["left", "3", "4"])
  expect text_of(tab, ".selected strong") == "Pinkfoot"
  expect text_of(tab, ".caption").ends_with("Enter flies it · Esc drops it")
  expect orders_shown(tab) == "High | Slow"
  expect is_card_in_sight(tab, height) and tab.bounding_box(css("#sky")) == map
  tab.press("n")
  expect text_of(tab, ".selected strong") == "Old Cinder"
  expect is_card_in_sight(tab, height) and tab.bounding_box(css("#sky")) == map
}

// Bramble is the eighth to arrive at the Fair, and is here 21.75 seconds in.
const bramble = (480.0, 750.0)

// Before each step, the panel is scrolled away from the card.
test "a card comes into view however its mount is selected, and stays whole as its path is drawn" {
  set_time_limit(120s)
  (width, height) = each((1280, 600), (390, 800), (320, 568), (844, 390), (700, 700))
  tab = paused_fair(width, height)
  map = tab.bounding_box(css("#sky"))
  (x, y) = on_screen(tab, bramble)
  for step in ["mouse", "finger", "card", "left", "3", "enter", "n"] {
    tab.scroll_by(css("aside"), 0.0, if step == "n" { 2000.0 } else { -2000.0 })
    match step {
      "mouse" => {
        move_to(tab, bramble)
        tab.pointer_down()
        for point in [bramble, (700.0, 600.0), (300.0, 150.0), meadow] {
          move_to(tab, point)
          expect is_card_in_sight(tab, height) and tab.bounding_box(css("#sky")) == map
        }

        tab.pointer_up()
      }
      "finger" => {
        tab.finger_down(css("#sky"), x, y)
        tab.finger_up()
      }
      "card" => tab.click("Select Bramble")
      else => tab.press(step)
    }

    expect text_of(tab, ".selected strong") == if step == "n" { "Old Cinder" } else { "Bramble" }
    expect (step, is_card_in_sight(tab, height), tab.bounding_box(css("#sky"))) == (step, true, map)
  }
}

fn paused_fair(width: Int, height: Int) -> BrowserTab {
  tab = play("Midsummer Fair")
  tab.resize(width, height)
  tab.press("h")
  wait(7250ms)
  tab.press("p")
  tab
}

test "a card stays whole if the phone is turned while its path is drawn" {
  set_time_limit(120s)
  tab = paused_fair(390, 800)
  tab.click("Select Bramble")
  tab.press("left")
  tab.resize(800, 390)
  wait(250ms)
  expect is_card_in_sight(tab, 390)
}

test "Resume can be pressed with the panel scrolled to its end, however narrow that is" {
  set_time_limit(120s)
  (width, height) = each((320, 568), (568, 320))
  tab = paused_fair(width, height)
  tab.scroll_by(css("aside"), 0.0, 2000.0)
  expect is_in_sight(tab, ".controls", height)
    and not is_in_sight(tab, ".mount:first-child", height)
  expect not tab.overflows_horizontally(css("aside"))
  tab.click("Resume")
  expect tab.is_visible("Pause") and is_in_sight(tab, ".footnote", height)
}

test "each order's button is 44 pixels each way on a small phone, and takes a tap" {
  set_time_limit(120s)
  tab = paused_fair(320, 568)
  tab.click("Select Bramble")
  buttons = tab.bounding_boxes(css(".orders button"))
  expect buttons.size == 6 and buttons.all(box => box.width >= 44.0 and box.height >= 44.0)
  for label in ["Low", "Swift"] { tab.tap(label) }
  expect orders_shown(tab) == "Low | Swift"
}

test "a card that grows by an order's warning stays whole" {
  set_time_limit(120s)
  tab = first_lanterns()
  wait(20s)
  press_keys(tab, ["p", "n", "n", "n", "left", "enter", "n", "n", "4", "left", "enter"])

  for (width, height) in [(320, 568), (375, 553), (600, 600), (568, 320)] {
    tab.resize(width, height)
    tab.press("4")
    tab.scroll_by(css("aside"), 0.0, -2000.0)
    tab.press("5")
    expect text_of(tab, ".harm") == "Spoils Puddle's landing"
    expect (width, is_card_in_sight(tab, height)) == (width, true)
  }
}
