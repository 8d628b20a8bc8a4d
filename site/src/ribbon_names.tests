import test_tabs { BrowserTab, css, wait }
import ./boxes { edges_of, expect_apart_within }
import ./helpers { date_of, lead_to, played_out }
import ./nights { season }
import ./player { leave_early, open_page }
import ./ribbon { path_flown }
import ./tonight { night_of }

// The frame's inner line is 24 from the paper's edge. The title and the tally end at 110, and the
// words at the foot begin at 744.
fn expect_readable_in_drawing(evening: Evening) {
  tags = place_names(evening)
  expect tags.map(tag => tag.bearer.id) == List.filled_by(evening.guests.size, id => id)
  expect_apart_within(tags, (24.0, 110.0, 936.0, 744.0))
  for id, tag in tags {
    (left, top, right, bottom) = edges_of(tag)
    expect right - left > 8.0 * F64(evening.guests[id].booking.name.size) and bottom - top > 17.0
  }
}

test "all twelve names can be read on days when guests arrive close together" {
  day = each("08-06", "01-27", "09-04", "09-05", "10-06", "10-10")
  expect_readable_in_drawing(played_out(night_of(date_of("2027-{day}")).begin()))
}

// Each name is near where its own ribbon begins, and leaves every mount's outline in sight.
fn expect_by_own_ribbons(evening: Evening) {
  tags = place_names(evening)
  for tag in tags {
    expect tag.bearer.position.distance_to(on_paper(path_flown(evening, tag.bearer.id)[0])) < 12.0
    expect tag.area.distance_to(tag.bearer.position) < 120.0
    expect tags.all(other => tag.area.distance_to(other.bearer.position) > 12.0)
  }
}

test "every name can be read beside its ribbon on the five evenings" {
  evening = played_out(season[each(0..season.size)].begin())
  expect_readable_in_drawing(evening)
  expect_by_own_ribbons(evening)
}

// These aren't flown, since only the mishaps depend on that.
test "every name can be read beside its ribbon on every day for ten years" {
  set_time_limit(120s)
  first = date_of("{each(2027..2037)}-01-01")
  for days in 0..366 {
    evening = night_of(first.plus_days(days) else panic("that's a date")).begin()
    expect_readable_in_drawing(evening)
    expect_by_own_ribbons(evening)
  }
}

// Sending a guest on at once leaves a loose end just where the names go.
test "all sixteen names of the Fair can be read, wherever their guests arrive and leave" (
  heaps: (u8, u8),
  spread: u8,
  stay: u8,
) {
  var night = season[4]
  for id, edit arrival in night.arrivals {
    heap = if id % 2 == 0 { heaps.0 } else { heaps.1 }
    arrival = (0, arrival.1, Int(heap) * 360 / 256 + id * Int(spread) / 16)
  }

  var evening = night.begin()
  for id in 0..16 {
    for _ in 0..=stay % 8 { evening.step() }
    evening.send_on(id)
  }

  expect_readable_in_drawing(evening)
}

test "a name moves aside for a loose end" {
  var evening = season[0].begin()
  evening.step()
  usual = place_names(evening)[0].area
  evening.order(0, :level(:high))
  lead_to(edit evening, 0, Vector { x: 500.0, y: 14.0 })
  lead_to(edit evening, 0, Vector { x: 926.0, y: 14.0 })
  evening.send_on(0)
  loose_end = on_paper(evening.guests[0].flight.place)
  expect usual.distance_to(loose_end) == 0.0
    and place_names(evening)[0].area.distance_to(loose_end) > 8.0
}

// Names and their lines are darker than any ribbon's face.
fn has_ink_between(tab: BrowserTab, from: Vector, to: Vector) -> Bool {
  scale = tab.bounding_box(css("#ribbons")).width / 960.0
  List.filled_by(30, i => from.blend(to, F64(i) / 30.0) * scale).any(spot => {
    color = tab.color_at(css("#ribbons"), spot.x, spot.y)
    color.r + color.g + color.b < 270
  })
}

// The clock starts on 1 March.
test "the page writes each name in its place, with a line to its ribbon" with test_tabs {
  set_time_limit(240s)
  tab = open_page()
  tab.click("Play First Lanterns")
  tab.hide()
  wait(24h * 158)
  tab.show()
  leave_early(tab)
  tab.click("Play The Sky of 2027-08-06")
  tab.click("Hurry")
  wait(42s)
  tab.resize(1400, 900)
  for tag in place_names(played_out(night_of(date_of("2027-08-06")).begin())) {
    tab.hover(css(".book li:nth-child({tag.bearer.id + 1})"))
    across = Vector { x: 14.0 }
    expect has_ink_between(tab, tag.area.middle - across, tag.area.middle + across)
    on_line = tag.end_of_tie().blend(tag.bearer.position, 0.2)
    expect has_ink_between(tab, on_line, tag.end_of_tie())
  }
}
