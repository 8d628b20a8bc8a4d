// Presses that the player didn't mean: one that's a moment late, a key that's still held, and the
// second half of a double click.
import test_tabs { BrowserTab, becomes_true, css, wait }
import ./player { first_lanterns, hold, open_page, orders_shown, press_keys, text_of }

with test_tabs

// Each of these throws the report away, and leads to a screen with this heading.
const ways_out: List<(Text, Text)> = [
  ("Again", "First Lanterns"),
  ("Next evening", "The Goose Post"),
  ("Menu", "Landing the Winged Horses"),
]

fn has_report(tab: BrowserTab) -> Bool { tab.count(css("#ribbons")) == 1 }

// Hurry is left on, so that the evening's clock runs faster than the real one.
fn hurry_to_report(tab: BrowserTab) {
  tab.click("Hurry")
  wait(21s)
  expect not has_report(tab)
  while not has_report(tab) { wait(50ms) }
}

fn fresh_report() -> BrowserTab {
  tab = first_lanterns()
  hurry_to_report(tab)
  tab
}

type Hand = mouse | finger | enter | space

// A test can't aim at a disabled button, so a pointer goes to its place in the panel. The keys get
// to it by Tab, which may pass over it.
fn press_down(tab: BrowserTab, hand: Hand, label: Str) {
  (button, panel) = (tab.bounding_box(label), tab.bounding_box(css("aside")))
  (x, y) = (button.x - panel.x + 10.0, button.y - panel.y + 10.0)
  match hand {
    :mouse => {
      tab.point_at(css("aside"), x, y)
      tab.pointer_down()
    }
    :finger => tab.finger_down(css("aside"), x, y)
    :enter | :space => {
      tab.focus(css("h1"))
      for _ in 0..tab.count(css("button")) {
        if not tab.is_focused(label) { tab.press("tab") }
      }

      tab.key_down(hand.name)
    }
  }
}

fn let_go(tab: BrowserTab, hand: Hand) {
  match hand {
    :mouse => tab.pointer_up()
    :finger => tab.finger_up()
    :enter | :space => tab.key_up(hand.name)
  }
}

fn press_button(tab: BrowserTab, hand: Hand, label: Str) {
  press_down(tab, hand, label)
  let_go(tab, hand)
}

test "a click a quarter of a second into the report does nothing, and a later one works" {
  set_time_limit(120s)
  (label, heading) = ways_out[each(0..3)]
  tab = fresh_report()
  wait(250ms)
  press_button(tab, :mouse, label)
  wait(5s)
  expect has_report(tab)
  press_button(tab, :mouse, label)
  expect not has_report(tab) and text_of(tab, "h1") == heading
}

test "no press that begins in the report's first second takes it away, however late it ends" {
  set_time_limit(120s)
  hand = Hand.all[each(0..4)]
  tab = fresh_report()
  wait(900ms)
  for label in tab.texts(css("button")) {
    press_button(tab, hand, label)
    expect (label, has_report(tab)) == (label, true)
  }

  press_down(tab, hand, "Again")
  wait(150ms)
  if hand is :enter | :space { tab.key_repeat(hand.name) }
  let_go(tab, hand)
  wait(200ms)
  expect has_report(tab)
  press_button(tab, hand, "Again")
  expect not has_report(tab)
}

fn unavailable(tab: BrowserTab) -> List<Text> {
  tab.texts(css("button")).filter(label => tab.is_disabled(label))
}

test "each report's ways out wait for a second, but Save picture and the reviews don't" {
  set_time_limit(120s)
  tab = fresh_report()
  expect unavailable(tab) == ["Next evening", "Again", "Menu"]
  tab.hover(css(".book li:nth-child(2)"))
  expect text_of(tab, ".picked strong") == "Old Cinder"
  tab.click("Save picture")
  wait(1s)
  expect unavailable(tab).is_empty() and becomes_true(5s, () => tab.downloads().size == 1)

  tab.click("Again")
  hurry_to_report(tab)
  expect unavailable(tab) == ["Next evening", "Again", "Menu"]
}

test "a path that's being shaped waits through a held Enter that closes a dialog" {
  set_time_limit(120s)
  (opener, closer) = each(("Leave", "Keep playing"), ("How to play", "Close"))
  (key, plan) =
    each(("escape", "Circling, and needs a path"), ("enter", "Will abort: crosswind 8 kn, limit 7"))
  tab = first_lanterns()
  tab.press("n")
  for _ in 0..16 { tab.press("left") }
  tab.click(opener)
  tab.focus(closer)
  hold(tab, "enter", 3)
  wait(2s)
  expect tab.count(css("dialog")) == 0 and text_of(tab, ".strength") == "tires in 49 s"
  expect text_of(tab, ".plan") == "Will abort: crosswind 8 kn, limit 7"
  tab.press(key)
  wait(2s)
  expect text_of(tab, ".strength") == "tires in 47 s" and text_of(tab, ".plan") == plan
}

// The focus goes back to the button that opened the dialog, where a repeat could press that again.
test "a key that closes a dialog does nothing more, however long it's held" {
  set_time_limit(120s)
  state = each("menu", "circling", "shaping")
  tab = if state == "menu" { open_page() } else { first_lanterns() }
  if state == "shaping" { press_keys(tab, ["n", "left"]) }

  before = tab.screen()
  for (opener, closer) in [("How to play", "Close"), ("Leave", "Keep playing")] {
    if state == "menu" and opener == "Leave" { continue }
    for key in ["enter", "escape", "space"] {
      tab.click(opener)
      tab.focus(closer)
      tab.key_down(key)
      for _ in 0..3 {
        tab.key_repeat(key)

        // Space presses a button only as it's let go.
        if key != "space" { expect (key, tab.screen()) == (key, before) }
      }

      tab.key_up(key)
      expect (key, tab.screen()) == (key, before)
    }
  }
}

test "Enter that's held on the question's Leave goes to the menu, and no further" {
  tab = first_lanterns()
  tab.click("Leave")
  tab.focus(css("dialog button", text: "Leave"))
  hold(tab, "enter", 3)
  expect tab.is_visible("Play First Lanterns") and tab.count(css("dialog")) == 0
}

// Selecting Old Cinder shrinks the card above and opens its own, so its buttons come up under the
// pointer.
test "a double click on a card selects its mount, and neither sends it on nor gives an order" {
  set_time_limit(120s)
  tab = first_lanterns()
  wait(13s)
  tab.click("Pause")
  tab.click("Select Old Cinder")
  button = tab.bounding_box(each("Send on to the next inn", "High"))
  tab.click("Select Thistledown")
  card = tab.bounding_box(css("#card-1"))
  (x, y) = (button.x + button.width / 2.0, button.y + button.height / 2.0)
  tab.point_at(css("#card-1"), x - card.x, y - card.y)
  tab.double_click(css("#card-1"))
  expect text_of(tab, ".mount strong") == "Thistledown | Old Cinder"
  expect text_of(tab, ".selected strong") == "Old Cinder" and orders_shown(tab) == "Middle | Steady"
}

test "a double click on Leave asks the question, and doesn't answer it" {
  tab = first_lanterns()
  tab.resize(390, 844)
  first = tab.bounding_box("Leave")
  tab.point_at("Leave", 20.0, 4.0)
  tab.double_click("Leave")
  expect tab.is_visible("Leave this evening?") and text_of(tab, "h1") == "First Lanterns"

  // The question's own Leave did come up under the pointer.
  second = tab.bounding_box(css("dialog button", text: "Leave"))
  expect 0.0 < first.x + 20.0 - second.x < second.width
    and 0.0 < first.y + 4.0 - second.y < second.height
}
