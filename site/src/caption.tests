import test_tabs { BrowserTab, css, wait }
import ./player {
  color_at, draw, east_of_meadow, first_lanterns, meadow, sketch, text_of, thistledown,
}

with test_tabs

const phones: List<(Int, Int)> = [(667, 375), (844, 390), (568, 320), (320, 568)]

// The caption has these words, all in the window, and is over neither the map nor the panel.
fn expect_caption(tab: BrowserTab, window: (Int, Int), words: Str) {
  expect text_of(tab, ".caption") == words
  box = tab.bounding_box(css(".caption"))
  covered = ["#sky", "aside"].filter(part => box.overlaps(tab.bounding_box(css(part))))
  expect (window, covered.join(" ")) == (window, "")
  is_in_window = box.x >= 0.0
    and box.y >= 0.0
    and box.x + box.width <= F64(window.0)
    and box.y + box.height <= F64(window.1)
  expect (window, is_in_window, tab.overflows_horizontally(css(".caption")))
    == (window, true, false)
}

test "on a phone, the advice about Old Cinder can be read, and never covers it" {
  set_time_limit(120s)
  tab = first_lanterns()
  draw(tab, [thistledown, east_of_meadow, meadow])
  for seconds in [13s, 4s, 22s] {
    wait(seconds)
    for window in phones {
      tab.resize(window.0, window.1)
      expect_caption(
        tab,
        window,
        "Old Cinder leaves a huge wake. Mind where the wind will take it.",
      )
    }
  }
}

// The forecast's dark plate is 84 above the end of the path.
test "on the smallest phone, Paused leaves a forecast in the south in sight" {
  tab = first_lanterns()
  tab.resize(568, 320)
  tab.click("Pause")
  sketch(tab, [thistledown, (480.0, 740.0)])
  wait(250ms)
  expect color_at(tab, (400.0, 634.0)).a > 200
  expect_caption(tab, (568, 320), "Paused. You can still draw.")
}
