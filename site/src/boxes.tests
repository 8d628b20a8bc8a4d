// The tests' own check of where names are put, which shares no code with area.stet.
import ./tags { Tag }

// Its left, top, right and bottom.
pub type Edges = (F64, F64, F64, F64)

pub fn edges_of(tag: Tag) -> Edges {
  (near, far) = (tag.area.middle - tag.area.half, tag.area.middle + tag.area.half)
  (near.x, near.y, far.x, far.y)
}

fn are_apart(a: Edges, b: Edges) -> Bool {
  max(max(a.0 - b.2, b.0 - a.2), max(a.1 - b.3, b.1 - a.3)) > -0.001
}

// Each tag is wholly inside the frame, and clear of the others.
pub fn expect_apart_within(tags: [Tag], frame: Edges) {
  for i, tag in tags {
    (left, top, right, bottom) = edges_of(tag)
    is_inside = left > frame.0 and top > frame.1 and right < frame.2 and bottom < frame.3
    under = tags[..i].filter(other => not are_apart(edges_of(other), edges_of(tag)))
    expect (i, is_inside, under.map(other => other.bearer.id)) == (i, true, [])
  }
}
