import test_tabs { BrowserTab, becomes_true, css, wait }
import ./player {
  draw, east_of_meadow, first_lanterns, leave_early, meadow, north_of_meadow, open_page, play,
  send_on, text_of, thistledown,
}

with test_tabs

// The horse lands perfectly, the dragon is sent on, and the goose is left to tire at second 65.
fn play_mixed_evening(tab: BrowserTab) {
  draw(tab, [thistledown, (760.0, 390.0), east_of_meadow, meadow])
  tab.click("Hurry")
  wait(5s)
  send_on(tab, "Old Cinder")
  wait(18s)
}

fn mixed_evening() -> BrowserTab {
  tab = first_lanterns()
  play_mixed_evening(tab)
  tab
}

fn send_everyone_on(tab: BrowserTab) {
  tab.click("Hurry")
  wait(8s)
  for name in ["Thistledown", "Old Cinder", "Puddle"] { send_on(tab, name) }
}

test "the evening ends with each guest's fate, stars and review, and their mean" {
  set_time_limit(120s)
  tab = mixed_evening()
  expect text_of(tab, ".book strong") == "Thistledown | Old Cinder | Puddle"
  expect text_of(tab, ".book .stars") == "★★★★★ | ★★☆☆☆ | ★☆☆☆☆"
  expect text_of(tab, ".fate") == "housed in stall 1 | diverted, sent on | diverted, too tired"
  expect tab.texts(css("q"))[2] == "I could smell the pies on every lap. Never again."
  expect text_of(tab, "#rating") == "2.6 ★" and text_of(tab, "#tally") == "1 housed, 2 diverted"
  tab.click("Next evening")
  expect text_of(tab, "h1") == "The Goose Post" and text_of(tab, "#stalls") == "0 of 6 taken"
}

test "a guest who aborts twice loses one star for it, and says how often it went round" {
  set_time_limit(120s)
  tab = first_lanterns()
  draw(tab, [thistledown, north_of_meadow, meadow])
  wait(12s)
  draw(tab, [(480.0, 338.0), meadow])
  wait(250ms)
  draw(tab, [(480.0, 348.0), east_of_meadow, meadow])
  wait(10s)
  for name in ["Old Cinder", "Puddle"] { send_on(tab, name) }
  wait(4s)
  expect text_of(tab, ".book li:first-child :is(.fate, .stars, q)")
    == "★★★★☆ | We had to go round 2 times. | housed in stall 1"
}

test "the last of the five evenings has no Next evening" {
  set_time_limit(240s)
  tab = play("Midsummer Fair")
  tab.click("Hurry")
  wait(40s)
  expect text_of(tab, ".report button") == "Again | Save picture | Menu"
}

test "the best rating outlasts a worse evening and a reload" {
  set_time_limit(120s)
  tab = mixed_evening()
  tab.click("Again")
  send_everyone_on(tab)
  wait(2s)
  expect text_of(tab, "#rating") == "2.0 ★" and text_of(tab, "#best") == "Your best is 2.6"
  tab.reload()
  expect text_of(tab, ".night .best") == "2.6 ★"
  tab.click("Open the inn")
  expect text_of(tab, "h1") == "The Goose Post"
}

test "a better evening straight after a worse one raises the best rating" {
  set_time_limit(120s)
  tab = first_lanterns()
  send_everyone_on(tab)
  wait(2s)
  expect text_of(tab, "#best") == "Your best is 2.0"
  tab.click("Again")
  wait(1s)
  play_mixed_evening(tab)
  expect text_of(tab, "#best") == "Your best is 2.6"
}

test "an evening that ends during a pause still gets its report" {
  tab = first_lanterns()
  tab.click("Hurry")
  wait(8s)
  tab.click("Pause")
  for name in ["Thistledown", "Old Cinder", "Puddle"] { send_on(tab, name) }

  wait(2s)
  expect text_of(tab, "#tally") == "0 housed, 3 diverted"
}

test "leaving keeps the rating of a finished evening, but not of an unfinished one" {
  tab = first_lanterns()
  send_on(tab, "Thistledown")
  leave_early(tab)
  expect text_of(tab, ".night .best") == ""
  tab.click("Play First Lanterns")
  send_everyone_on(tab)
  tab.click("Leave")
  expect text_of(tab, ".night .best") == "2.0 ★"
}

// The first two guests are sent on for two stars each, and the goose gives five, two or one.
test "the rating is kept from the moment that the last guest is settled, however that happens" {
  set_time_limit(120s)
  tab = first_lanterns()
  tab.click("Hurry")
  for name in ["Thistledown", "Old Cinder"] {
    expect becomes_true(5s, () => tab.is_visible("Select {name}"))
    send_on(tab, name)
  }

  expect becomes_true(5s, () => tab.is_visible("Select Puddle"))
  tab.click("Select Puddle")
  (ending, best) = each(("lands", "3.0 ★"), ("is sent on", "2.0 ★"), ("tires", "1.6 ★"))
  if ending == "lands" {
    tab.press("left")
    tab.press("enter")
  }

  expect tab.stored_keys(:local).is_empty()
  if ending == "is sent on" { tab.click("Send on to the next inn") }
  expect becomes_true(20s, () => tab.count(css(".mount")) == 0)
  expect tab.is_visible("Leave")
  tab.reload()
  expect text_of(tab, ".night .best") == best
}

test "the report comes even if the rating can't be saved" {
  tab = first_lanterns()
  tab.set_storage_full(true)
  send_everyone_on(tab)
  wait(2s)
  expect text_of(tab, "#rating") == "2.0 ★"
}

test "records that can't be read are as good as none" {
  tab = open_page()
  tab.store(:local, "winged-horses", `{"best":{"lanterns":900}}`)
  tab.reload()
  expect tab.is_visible("Play First Lanterns") and text_of(tab, ".night .best") == ""
}

// A point 120 units east of the meadow and 40 up is at (583, 446) on the paper.
fn has_horse_ribbon(tab: BrowserTab) -> Bool {
  scale = tab.bounding_box(css("#ribbons")).width / 960.0
  color = tab.color_at(css("#ribbons"), 583.0 * scale, 446.0 * scale)
  color.b > color.r + 50
}

test "the drawing has a ribbon where the horse came down, which pales while another is picked" {
  set_time_limit(120s)
  tab = mixed_evening()
  wait(3s)
  expect has_horse_ribbon(tab)
  tab.hover(css(".book li:nth-child(3)"))
  expect not has_horse_ribbon(tab)
  tab.hover(css(".book li:nth-child(1)"))
  expect has_horse_ribbon(tab)

  tab.click("Again")
  send_everyone_on(tab)
  wait(5s)
  expect not has_horse_ribbon(tab)
}

test "the drawing can be saved" {
  set_time_limit(120s)
  tab = mixed_evening()
  tab.click("Save picture")
  expect becomes_true(5s, () => tab.downloads().size == 1)
  expect tab.downloads()[0].name == "winged-horses-lanterns.png"
  expect tab.downloads()[0].body[1..].starts_with("PNG")
}
