// Places names near their mounts and apart from each other, for map_names.stet and
// ribbon_names.stet. A tag is a name's box, and its tie is the line from there to its mount.
import ./area { Area }
import ./vector { Vector, toward }

// A mount's figure, and what its tag needs.
pub data Bearer {
  id: Int,
  position: Vector,

  // About how far the figure spreads.
  reach: F64,

  // Half of the tag's box, and half of the smaller box inside it that the tie runs to.
  half: Vector,
  tied_within: Vector,

  // The bearing that the tag goes on, if that's free.
  side: F64,
}

// A tag's slots go round its mount in rings, starting at its side.
pub data Tag { bearer: Bearer, slot: Int, area: Area }

const slots_in_ring = 12
const ring_count = 30

// Each of these counts as so many map units of distance from the mount.
const cost_of_turning = 6.0
const cost_of_moving = 80.0
const cost_of_crowding = 30.0
const cost_of_crossing = 60.0
const cost_of_covering = 150.0
const cost_of_intruding = 400.0

// Puts each tag near its mount and inside the `bounds`, and where there's room, off the other
// mounts and what's to be `kept_clear`. One that would have to overlap another is left out, which
// no real sky comes to.
pub fn place_tags(
  bearers: [Bearer],
  kept_clear: [Area],
  last_frame: [Tag],
  bounds: Area,
) -> List<Tag> {
  claim every later in 0..result.size {
    every earlier in 0..later { not result[earlier].area.overlaps(result[later].area) }
  }

  var tags = List<Tag>()
  for bearer in bearers {
    last_slot = last_frame.first_where(tag => tag.bearer.id == bearer.id)?.slot
    crowd = Crowd { bearers, tags, kept_clear, bounds }
    if crowd.best_tag(bearer, last_slot) is some(tag) { tags.push(tag) }
  }

  tags
}

data Crowd { bearers: [Bearer], tags: [Tag], kept_clear: [Area], bounds: Area }

fn Crowd.best_tag(self, bearer: Bearer, last_slot: Int?) -> Tag? {
  var best: Tag? = none, least = 0.0
  for slot in 0..ring_count * slots_in_ring {
    gap = F64(slot / slots_in_ring) * bearer.half.y * 1.5
    if best is not none and gap >= least { break }
    tag = @tag_in(slot, bearer, gap)
    if @tags.any(other => other.area.overlaps(tag.area)) { continue }

    // A tag that left its slot for any small gain would flicker.
    cost = gap + @cost_of(tag) + if slot == last_slot { 0.0 } else { cost_of_moving }
    if best is none or cost < least {
      best = tag
      least = cost
    }
  }

  best
}

fn Crowd.tag_in(self, slot: Int, bearer: Bearer, gap: F64) -> Tag {
  way = toward(bearer.side + turn_to(slot))
  to_middle = Vector {
    x: (way.x * 1.5).clamp(-1.0, 1.0) * bearer.half.x,
    y: (way.y * 2.0).clamp(-1.0, 1.0) * bearer.half.y,
  }

  middle = bearer.position + way * (bearer.reach + gap) + to_middle
  Tag { bearer, slot, area: Area { middle, half: bearer.half }.kept_inside(@bounds) }
}

fn turn_to(slot: Int) -> F64 { 360.0 * F64(slot) / F64(slots_in_ring) }

fn Crowd.cost_of(self, tag: Tag) -> F64 {
  var cost = cost_of_turning * (1.0 - turn_to(tag.slot).to_radians().cos())
  for bearer in @bearers {
    clearance = tag.area.distance_to(bearer.position) / bearer.reach
    if clearance < 0.9 { cost += cost_of_covering * (1.3 - clearance) }
    if clearance < 1.3 and bearer.id != tag.bearer.id { cost += cost_of_crowding }
  }

  cost
    + cost_of_intruding * F64(@kept_clear.count(area => area.overlaps(tag.area)))
    + cost_of_crossing * F64(
      @tags.count(other => other.is_tied_across(tag) or tag.is_tied_across(other))
    )
}

// Where the tie meets the name.
pub fn Tag.end_of_tie(self) -> Vector { @nearest_to_mount(@bearer.tied_within) }

fn Tag.nearest_to_mount(self, within: Vector) -> Vector {
  Area { ..@area, half: within }.nearest_to(@bearer.position)
}

// Half of a smaller box in the middle of a tag, which lies within its words.
pub fn core_of(half: Vector) -> Vector { Vector { x: half.x - half.y, y: half.y } / 2.0 }

// This follows a tie all the way from the tag's core, even if less of it is painted.
fn Tag.is_tied_across(self, other: Tag) -> Bool {
  start = @nearest_to_mount(core_of(@area.half))
  [0.2, 0.4, 0.6, 0.8].any(
    share => other.area.distance_to(start.blend(@bearer.position, share)) == 0.0
  )
}
