import test_tabs { BrowserTab, becomes_true, open_blank_tab, wait }
import ./player {
  color_at, draw, east_of_meadow, first_lanterns, is_like, meadow, north_of_meadow, old_cinder,
  send_on, text_of, thistledown,
}

with test_tabs

// The dragon is sent up the east side. In 6 seconds it gets to y = 510, and the 8 knots have
// carried the air that it stirred at y = 700 about 25 units east.
test "a wake is painted behind a mount and downwind of its path, never ahead, and fades" {
  tab = first_lanterns()
  send_on(tab, "Thistledown")
  wait(13s)
  draw(tab, [old_cinder, (850.0, 720.0), (850.0, 300.0)])
  wait(6s)
  expect color_at(tab, (895.0, 660.0)).a > 25
  expect color_at(tab, (805.0, 660.0)).a < 10
  expect color_at(tab, (865.0, 360.0)).a < 10

  send_on(tab, "Old Cinder")
  wait(23s)
  expect color_at(tab, (895.0, 660.0)).a < 10 and color_at(tab, (950.0, 600.0)).a < 10
}

// The horse is led west along y = 42. Five seconds on, the air that it stirred two seconds ago is
// near x = 760.
test "a wake is gold above Middle, and not at Middle or below it" {
  tab = first_lanterns()
  draw(tab, [thistledown, (400.0, 42.0)])
  level = each("Low", "Middle", "High")
  tab.click(level)
  wait(5s)
  color = color_at(tab, (760.0, 42.0))
  expect color.a > 15 and (color.r > color.b + 60) == (level == "High")
}

// The horse is held at (500, 42), with its name below it.
test "a name on the map grows by a sign for an order, and shrinks again without it" {
  set_time_limit(120s)
  tab = first_lanterns()
  draw(tab, [thistledown, (100.0, 42.0)])
  wait(8250ms)
  tab.press("p")
  plain = name_ends_at(tab)
  expect plain is not none
  for (key, has_sign) in [("3", true), ("2", false), ("4", true), ("5", false)] {
    tab.press(key)
    expect (key, name_ends_at(tab) != plain) == (key, has_sign)
  }
}

// How far east the solid paint of the name reaches.
fn name_ends_at(tab: BrowserTab) -> F64? {
  wait(250ms)
  List.filled_by(16, i => 610.0 - F64(i) * 4.0).first_where(x => color_at(tab, (x, 94.0)).a > 200)
}

// Of three stalls, the first is at (452, 521) and the last at (508, 521).
test "a housed horse stands in the first stall" {
  tab = first_lanterns()
  draw(tab, [thistledown, east_of_meadow, meadow])
  expect color_at(tab, (452.0, 521.0)).b < 80
  wait(16s)
  expect color_at(tab, (451.0, 528.0)).b > 100 and color_at(tab, (509.0, 528.0)).b < 80
}

// The second of the three stalls is at (480, 524), and a lamp lights each one that's taken.
test "a dragon that lands after a horse stands in the next stall, and the third stays empty" {
  set_time_limit(120s)
  tab = first_lanterns()
  draw(tab, [thistledown, east_of_meadow, meadow])
  wait(16s)
  expect color_at(tab, (480.0, 524.0)).r < 110
  horse = color_at(tab, (451.0, 528.0))
  tab.click("Select Old Cinder")
  tab.press("left")
  tab.press("enter")
  tab.click("Hurry")
  expect becomes_true(10s, () => text_of(tab, "#stalls") == "2 of 3 taken")
  wait(8s)
  expect color_at(tab, (480.0, 524.0)).r > 180 and color_at(tab, (508.0, 521.0)).r < 110
  expect color_at(tab, (451.0, 528.0)) == horse
}

// Each screen is a width, a height and a pixel ratio. The first two make the map 300 pixels wide,
// which a canvas already is before it's given a size, and the last is past the most that it gets.
test "the sky lines up with the ground on any screen, and again once that's turned" {
  set_time_limit(120s)
  (width, height, ratio) =
    each((300, 600, 1.0), (644, 400, 1.0), (301, 600, 1.0), (390, 800, 3.0), (1900, 1200, 2.0))
  tab = open_blank_tab()
  tab.resize(width, height, pixel_ratio: ratio)
  tab.visit("/")
  tab.set_frame_rate(4)
  tab.click("Play First Lanterns")
  wait(500ms)
  expect has_stalls_in_place(tab)
  tab.resize(height, width, pixel_ratio: ratio)
  wait(500ms)
  expect has_stalls_in_place(tab)
}

fn has_stalls_in_place(tab: BrowserTab) -> Bool {
  [(452.0, 521.0), (480.0, 524.0), (508.0, 521.0)].all(
    spot => is_like(color_at(tab, spot), 92, 86, 52)
  )
}

test "a cross marks where a route will be aborted" {
  tab = first_lanterns()
  draw(tab, [thistledown, (480.0, 100.0), north_of_meadow, meadow])
  wait(250ms)
  expect [-6.0, 0.0, 6.0].any(dy => is_like(color_at(tab, (487.0, 322.0 + dy)), 255, 112, 136))
}
