// What a player does with the page, in the map's own units.
import test_tabs { BrowserTab, TestColor, css, open_tab, wait }

pub type Point = (F64, F64)

pub const meadow: Point = (480.0, 390.0)

// In First Lanterns the wind is 8 knots from the west. Thistledown comes in on a bearing of 50
// degrees, and is here after a second.
pub const thistledown: Point = (895.0, 42.0)

// The dragon and the goose are here a second after each appears, at seconds 14 and 21.
pub const old_cinder: Point = (914.0, 754.0)
pub const puddle: Point = (910.0, 466.0)

pub const east_of_meadow: Point = (680.0, 390.0)
pub const north_of_meadow: Point = (480.0, 190.0)

pub fn open_page() -> BrowserTab {
  tab = open_tab("/")
  tab.resize(1000, 700)
  tab.set_frame_rate(4)
  tab
}

pub fn play(title: Str) -> BrowserTab {
  tab = open_page()
  tab.click("Play {title}")
  tab
}

pub fn first_lanterns() -> BrowserTab {
  tab = play("First Lanterns")
  wait(1s)
  tab
}

pub fn leave_early(tab: BrowserTab) {
  tab.click("Leave")
  tab.click(css("dialog button", text: "Leave"))
}

pub fn text_of(tab: BrowserTab, selector: Str) -> Text { tab.texts(css(selector)).join(" | ") }

pub fn first_plan(tab: BrowserTab) -> Text { text_of(tab, ".mount:first-child .plan") }
pub fn orders_shown(tab: BrowserTab) -> Text { text_of(tab, ".orders [aria-pressed=true]") }

pub fn send_on(tab: BrowserTab, name: Str) {
  tab.click("Select {name}")
  tab.click("Send on to the next inn")
}

pub fn press_keys(tab: BrowserTab, keys: [Text]) {
  for key in keys { tab.press(key) }
}

pub fn hold(tab: BrowserTab, key: Str, repeats: Int) {
  tab.key_down(key)
  for _ in 0..repeats { tab.key_repeat(key) }
  tab.key_up(key)
}

pub fn on_screen(tab: BrowserTab, point: Point) -> Point {
  scale = tab.bounding_box(css("#sky")).width / 960.0
  (point.0 * scale, point.1 * scale)
}

pub fn move_to(tab: BrowserTab, point: Point) {
  (x, y) = on_screen(tab, point)
  tab.point_at(css("#sky"), x, y)
}

// Presses at the first point and moves through the rest, without letting go.
pub fn sketch(tab: BrowserTab, points: [Point]) {
  move_to(tab, points[0])
  tab.pointer_down()
  for point in points[1..] { move_to(tab, point) }
}

pub fn draw(tab: BrowserTab, points: [Point]) {
  sketch(tab, points)
  tab.pointer_up()
}

pub fn color_at(tab: BrowserTab, point: Point) -> TestColor {
  (x, y) = on_screen(tab, point)
  tab.color_at(css("#sky"), x, y)
}

pub fn is_like(color: TestColor, r: Int, g: Int, b: Int) -> Bool {
  color.a > 200 and (color.r - r).abs() + (color.g - g).abs() + (color.b - b).abs() < 45
}

// Pause and the whole of the selected card are in sight, and neither covers the other.
pub fn is_card_in_sight(tab: BrowserTab, window_height: Int) -> Bool {
  is_in_sight(tab, ".selected", window_height)
    and is_in_sight(tab, ".controls button:first-child", window_height)
    and not tab.bounding_box(css(".selected")).overlaps(tab.bounding_box(css(".controls")))
}

// All of it is in the window and the panel, and none of it is under the map.
pub fn is_in_sight(tab: BrowserTab, selector: Str, window_height: Int) -> Bool {
  box = tab.bounding_box(css(selector))
  panel = tab.bounding_box(css("aside"))
  map = tab.bounding_box(css("#sky"))
  top = if box.x < map.x + map.width { map.y + map.height } else { max(panel.y, 0.0) }
  bottom = min(panel.y + panel.height, F64(window_height))
  box.y >= top and box.y + box.height <= bottom
}
