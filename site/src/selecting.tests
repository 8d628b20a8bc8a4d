import test_tabs { BrowserTab, css, wait }
import ./player { play, text_of }

with test_tabs

// All of the selected card is in the window and the panel, and none of it is under the map. A
// browser scrolls by whole pixels, which can leave a fraction of one over.
fn is_card_in_sight(tab: BrowserTab, window_height: Int) -> Bool {
  card = tab.bounding_box(css(".selected"))
  panel = tab.bounding_box(css("aside"))
  map = tab.bounding_box(css("#sky"))
  top = if card.x < map.x + map.width { map.y + map.height } else { max(panel.y, 0.0) }
  bottom = min(panel.y + panel.height, F64(window_height))
  card.y > top - 1.0 and card.y + card.height < bottom + 1.0
}

test "N brings the last card of a crowded sky into view, and then the first" {
  set_time_limit(120s)
  (width, height) = each((1280, 800), (390, 800))
  tab = play("Midsummer Fair")
  tab.resize(width, height)
  wait(40s)
  map = tab.bounding_box(css("#sky"))
  for _ in 0..13 { tab.press("n") }
  tab.press("left")
  expect text_of(tab, ".selected strong") == "Pinkfoot"
  expect is_card_in_sight(tab, height) and tab.bounding_box(css("#sky")) == map
  tab.press("n")
  expect text_of(tab, ".selected strong") == "Old Cinder"
  expect is_card_in_sight(tab, height) and tab.bounding_box(css("#sky")) == map
}
