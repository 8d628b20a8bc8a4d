// The mounts in the sky, those about to arrive, and those who are leaving.
import browser
import ../guest { Guest }
import ../orders { Level }
import ../tags { Tag }
import ../vector { Vector }
import ./brushes { Pen, arc, faded, glow, placed }
import ./figures { color_of, wing_spread }
import ./names
import ./scene { Scene }

const warning_seconds = 4.0
const leaving_seconds = 2.5
const shadow_per_height = Vector { x: 0.26, y: 0.34 }

pub fn paint_shadows(pen: Pen, scene: Scene) {
  for guest in scene.evening.guests {
    if not guest.is_flying() { continue }
    spot = scene.position_of(guest) + shadow_per_height * guest.flight.place.height
    placed(pen, spot, guest.flight.facing.angle(), size_at(scene, 0.0), () => {
      figures.paint(pen, guest.booking.kind, spread_of(scene, guest), tint: "rgb(4 8 22 / 0.28)")
    })
  }
}

pub fn paint(pen: Pen, scene: Scene, tags: [Tag]) {
  guests = scene.evening.guests
  if scene.selected is some(id) {
    glow(pen, scene.position_of(guests[id]), 62.0 * scene.zoom.sqrt(), "255 240 200", 0.45)
  }

  // The names go first, so that they never hide a mount.
  names.paint(pen, scene, tags)
  for guest in guests.sorted_by(guest => guest.flight.place.height.to_int_clamped()) {
    match guest.status {
      :expected => paint_herald(pen, scene, guest)
      :flying => paint_mount(pen, scene, guest, scene.position_of(guest), guest.flight.place.height)
      :diverted(_) => paint_leaving(pen, scene, guest)
      :housed(_) => {}
    }
  }
}

// A mount looks larger the higher it is.
pub fn size_at(scene: Scene, height: F64) -> F64 {
  (0.6 + 0.25 * height / Level.middle.height) * scene.zoom.sqrt()
}

fn spread_of(scene: Scene, guest: Guest) -> F64 {
  wing_spread(guest.booking.kind, scene.seconds_since(guest.booking.due))
}

fn paint_mount(pen: Pen, scene: Scene, guest: Guest, position: Vector, height: F64) {
  kind = guest.booking.kind
  buffeting = min(F64(guest.air.wake) / F64(kind.wake_limit), 1.5)
  wobble = 0.16 * buffeting * (scene.seconds() * 17.0).sin()
  placed(pen, position, guest.flight.facing.angle() + wobble, size_at(scene, height), () => {
    figures.paint(pen, kind, spread_of(scene, guest))
  })
}

fn paint_leaving(pen: Pen, scene: Scene, guest: Guest) {
  share = scene.seconds_since(guest.settled_at) / leaving_seconds
  if share >= 1.0 { return }
  position = scene.carried_on(guest, guest.settled_at)
  faded(pen, 1.0 - share, () => {
    paint_mount(pen, scene, guest, position, guest.flight.place.height + 260.0 * share)
  })
}

// A mount that's nearly here shows as a pale shape at the edge, in a ring that fills.
fn paint_herald(pen: Pen, scene: Scene, guest: Guest) {
  share = 1.0 + scene.seconds_since(guest.booking.due) / warning_seconds
  if share <= 0.0 { return }
  spot = guest.flight.place.position + guest.flight.heading * 18.0
  color = color_of(guest.booking.kind)
  faded(pen, min(share * 4.0, 0.75), () => {
    arc(pen, spot, 24.0, 0.0, 360.0 * share, color, 2.0)
    placed(pen, spot, guest.flight.heading.angle(), 0.36, () => {
      figures.paint(pen, guest.booking.kind, 1.0, tint: color)
    })
  })
}
