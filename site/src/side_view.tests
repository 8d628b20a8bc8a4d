import test_tabs { css, wait }
import ./player { draw, east_of_meadow, first_lanterns, meadow, puddle, send_on, thistledown }

with test_tabs

test "the side view runs from Middle to the ground, with no wake in an empty sky" {
  tab = first_lanterns()
  draw(tab, [thistledown, east_of_meadow, meadow])
  points = tab.attribute(css(".side-view polyline"), "points") else ""
  expect points.starts_with("0,20 ") and points.ends_with(" 280,52")
  expect tab.count(css(".layers rect")) == 0
}

// The path is about 437 long and the view 280 wide, so 210 to go is at 145, and 300 would be at 88.
test "the side view shows a goose level until 210 to go, and then on one slope" {
  set_time_limit(120s)
  tab = first_lanterns()
  wait(13s)
  send_on(tab, "Old Cinder")
  wait(7s)
  draw(tab, [puddle, meadow])
  points = tab.attribute(css(".side-view polyline"), "points") else ""
  expect points.starts_with("0,20 ") and points.ends_with(" 280,52")
  for point in points.split(' ') {
    [x, y] = point.split(',').list().filter_map(it => it.to_float()) else panic("it's a point")
    expect y.is_near(20.0 + 32.0 * max(x - 145.0, 0.0) / 135.0, 0.5)
  }
}

// The view's top is 0 and its ground 52, so with Middle at 20, Low is at 32.8 and High at 7.2.
test "the side view shows a mount at its true height, with room above High" {
  tab = first_lanterns()
  draw(tab, [thistledown, east_of_meadow, meadow])
  (level, y) = each(("Low", 32.8), ("High", 7.2))
  tab.click(level)
  wait(4s)
  dot = tab.attribute(css(".side-view circle"), "cy")?.to_float() else panic("there's a dot")
  expect dot.is_near(y, 0.001)
  view = tab.bounding_box(css(".side-view"))
  expect tab.bounding_box(css(".side-view circle")).y > view.y
  expect tab.bounding_box(css(".side-view polyline")).y > view.y
}
