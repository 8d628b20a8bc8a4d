// The row of stalls below the meadow, and the mounts that walk to them.
import browser
import ../field { meadow }
import ../guest { Guest }
import ../vector { Vector, toward }
import ./brushes { Pen, fill, glow, placed, stroke }
import ./figures { wings_folded }
import ./mounts { size_at }
import ./scene { Scene }

const distance_from_meadow = 134.0
const degrees_apart = 12.0
const walking_seconds = 2.4

// The stalls curve round the south of the meadow, numbered from the west.
fn stall_spot(stall: Int, stall_count: Int) -> Vector {
  from_middle = F64(stall) - F64(stall_count - 1) / 2.0
  meadow + toward(180.0 - from_middle * degrees_apart) * distance_from_meadow
}

pub fn paint(pen: Pen, scene: Scene) {
  count = scene.evening.stall_count
  for stall in 0..count {
    spot = stall_spot(stall, count)
    placed(pen, spot, (meadow - spot).to_right().angle(), 1.0, () => paint_stall(pen))
  }

  for guest in scene.evening.guests {
    if guest.status is :housed(stall) { paint_housed(pen, scene, guest, stall_spot(stall, count)) }
  }
}

fn paint_stall(pen: Pen) {
  fill(pen, "M-12 -20 H12 L16.4 22 H-16.4 Z", "#5c5634")
  stroke(pen, "M-7 -9 l6 3 M3 2 l6 -4 M-8 11 l5 -3 M2 15 l6 2", "#8f8148", 1.2)
  stroke(pen, "M-12 -20 L-16.4 22 M12 -20 L16.4 22", "#33282a", 2.2)
  fill(pen, "M-16.6 20 H16.6 L17.9 32 H-17.9 Z", "#8c4040")
  fill(pen, "M-17.4 27 H17.4 L17.9 32 H-17.9 Z", "#6d3136")
}

// A mount runs on a little from its touchdown, curves round to its stall, and folds its wings.
fn paint_housed(pen: Pen, scene: Scene, guest: Guest, stall: Vector) {
  progress = min(scene.seconds_since(guest.settled_at) / walking_seconds, 1.0)
  share = 1.0 - (1.0 - progress).powi(2)
  run_out = meadow + guest.flight.heading * 60.0
  door = stall.blend(meadow, 0.5)
  behind = meadow.blend(run_out, share).blend(run_out.blend(door, share), share)
  ahead = run_out.blend(door, share).blend(door.blend(stall, share), share)
  kind = guest.booking.kind
  stalled_size = if kind == :dragon { 0.46 } else if kind == :horse { 0.58 } else { 0.7 }
  size = size_at(scene, 0.0) * (1.0 - share) + stalled_size * share
  glow(pen, stall, 26.0, "255 196 110", 0.5 * share)
  placed(pen, behind.blend(ahead, share), (ahead - behind).angle(), size, () => {
    figures.paint(pen, kind, max(1.0 - progress * 2.5, wings_folded))
  })
}
