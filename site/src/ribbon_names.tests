import time { Date }
import ./nights { Night }
import ./tonight { night_of }

fn daily(date: Str) -> Night { night_of(Date.parse(date) else panic("that's a date")) }

fn run_out(night: Night) -> Evening {
  var evening = night.begin()
  while not evening.is_over() { evening.step() }
  evening
}

// Its left, top, right and bottom.
type Edges = (F64, F64, F64, F64)

fn edges_of(tag: Tag) -> Edges {
  (near, far) = (tag.area.middle - tag.area.half, tag.area.middle + tag.area.half)
  (near.x, near.y, far.x, far.y)
}

fn are_apart(a: Edges, b: Edges) -> Bool {
  max(max(a.0 - b.2, b.0 - a.2), max(a.1 - b.3, b.1 - a.3)) > -0.001
}

// The frame's inner line is 24 from the paper's edge. The title and the tally end at 110, and the
// words at the foot begin at 744.
fn expect_readable(evening: Evening) {
  tags = place_names(evening)
  expect tags.map(tag => tag.bearer.id) == List.filled_by(evening.guests.size, id => id)
  for id, tag in tags {
    name = evening.guests[id].booking.name
    (left, top, right, bottom) = edges_of(tag)
    expect right - left > 8.0 * F64(name.size) and bottom - top > 17.0
    expect (name, left > 24.0 and top > 110.0 and right < 936.0 and bottom < 744.0) == (name, true)
    under = tags[..id].filter(other => not are_apart(edges_of(other), edges_of(tag)))
    expect (name, under.map(other => evening.guests[other.bearer.id].booking.name)) == (name, [])
  }
}

test "all twelve names can be read on days when guests arrive close together" {
  day = each("08-06", "01-27", "09-04", "09-05", "10-06", "10-10")
  expect_readable(run_out(daily("2027-{day}")))
}
