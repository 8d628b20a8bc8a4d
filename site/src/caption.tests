import test_tabs { BoundingBox, BrowserTab, css, wait }
import ./player {
  color_at, draw, east_of_meadow, first_lanterns, is_card_in_sight, meadow, press_keys, sketch,
  text_of, thistledown,
}

with test_tabs

const phones: List<(Int, Int)> = [(667, 375), (844, 390), (568, 320), (320, 568)]

// The caption has these words, all in the window, and is over neither the map nor the panel.
fn expect_caption(tab: BrowserTab, window: (Int, Int), words: Str) {
  expect text_of(tab, ".caption") == words
  box = tab.bounding_box(css(".caption"))
  covered = ["#sky", "aside"].filter(part => box.overlaps(tab.bounding_box(css(part))))
  expect (window, covered.join(" ")) == (window, "")
  is_in_window = box.x >= 0.0
    and box.y >= 0.0
    and box.x + box.width <= F64(window.0)
    and box.y + box.height <= F64(window.1)
  expect (window, is_in_window, tab.overflows_horizontally(css(".caption")))
    == (window, true, false)
}

test "on a phone, the advice about Old Cinder can be read, and never covers it" {
  set_time_limit(120s)
  tab = first_lanterns()
  draw(tab, [thistledown, east_of_meadow, meadow])
  for seconds in [13s, 4s, 22s] {
    wait(seconds)
    for window in phones {
      tab.resize(window.0, window.1)
      expect_caption(
        tab,
        window,
        "Old Cinder leaves a huge wake. Mind where the wind will take it.",
      )
    }
  }
}

// The forecast's dark plate is 84 above the end of the path.
test "on the smallest phone, Paused leaves a forecast in the south in sight" {
  tab = first_lanterns()
  tab.resize(568, 320)
  tab.click("Pause")
  sketch(tab, [thistledown, (480.0, 740.0)])
  wait(250ms)
  expect color_at(tab, (400.0, 634.0)).a > 200
  expect_caption(tab, (568, 320), "Paused. You can still draw.")
}

// These are on either side of each turn in the layout: upright or not, and short of width or
// height.
const windows: List<(Int, Int)> = phones + [
  (320, 900), (360, 640), (390, 800), (568, 568), (569, 568), (700, 320), (768, 1024), (1000, 320),
  (1024, 768), (1280, 720), (1920, 1080),
]

// Everything that a caption could hide is painted on the map.
test "on any window, no caption covers or moves the map, or crowds out Pause or the selected card" {
  set_time_limit(240s)
  tab = first_lanterns()
  wait(19s)
  var maps = Map<(Int, Int), BoundingBox>()
  for (steps, words) in [
    ("n", "Drag a path from Thistledown to the meadow."),
    ("left", "← → swing · ↑ ↓ widen · Enter flies it · Esc drops it"),
    ("enter n", "Old Cinder leaves a huge wake. Mind where the wind will take it."),
    ("left enter n", "Puddle can't bear much wake. Go round it, or wait for it to fade."),
    ("drag", "Cross the meadow's edge where it's green, in line with the wind."),
    ("p", "Paused. You can still draw."),
    ("escape p left enter", ""),
  ] {
    for step in steps.split(' ') {
      if step == "drag" { sketch(tab, [(940.0, 472.0), meadow]) } else { tab.press(step) }
    }

    for window in windows {
      tab.resize(window.0, window.1)

      // An order brings the card back into view.
      press_keys(tab, ["4", "5"])
      map = tab.bounding_box(css("#sky"))
      expect maps.get_or_insert(window, map) == map
      expect (window, is_card_in_sight(tab, window.1)) == (window, true)
      if words.is_empty() {
        expect text_of(tab, ".caption") == ""
      } else {
        expect_caption(tab, window, words)
      }
    }
  }
}
