// The routes ahead of the mounts, what the forecast says of them, and the gates of the meadow.
import browser
import ../field { meadow, meadow_radius }
import ../forecast { Outlook }
import ../gates { Gates }
import ../guest { Guest }
import ../kinds { is_over_half }
import ../route { Route }
import ../vector { Vector }
import ../verdicts { verdict_on }
import ./air { has_curls }
import ./brushes {
  Pen, Plate, Row, arc, caution, danger, disc, faded, line, paint_plate, placard, placard_row,
  placed, ring, safe, stroke,
}
import ./figures { color_of }
import ./scene { Scene }

pub fn paint(pen: Pen, scene: Scene) {
  if scene.selected is some(id) { paint_gates(pen, scene, id) }
  for outlook in scene.outlooks {
    if scene.is_drafting(outlook.id) { paint_coming_wake(pen, outlook) }
    paint_route(pen, scene, outlook)
  }
}

// These go over the mounts, so that nothing hides them.
pub fn paint_verdicts(pen: Pen, scene: Scene, plates: [Plate]) {
  for outlook in scene.outlooks {
    spot = outlook.guest.flight.place.position
    if outlook.ending is :aborts(_) | :diverts(_) { paint_cross(pen, spot, scene.zoom) }
  }

  for plate in plates { paint_plate(pen, plate, scene.zoom) }
}

// The selected mount's forecast and its warnings, while a path is drawn or an order is warned of.
pub fn verdict_plates(pen: Pen, scene: Scene) -> List<Plate> {
  if scene.draft_route is none and scene.warnings.is_empty() { return [] }
  warnings = scene.warnings.map(words => Row { words, color: caution })
  match scene.outlooks.first_where(outlook => outlook.id == scene.selected) {
    some(outlook) => {
      spot = outlook.guest.flight.place.position
      placard_near(pen, scene, verdict_rows(scene, outlook) + warnings, spot)
    }

    // A mount with no path has no forecast, but an order to it can still hurt.
    none => placard_near(pen, scene, warnings, meadow)
  }
}

fn verdict_rows(scene: Scene, outlook: Outlook) -> List<Row> {
  color = match outlook.ending {
    :lands => safe
    :circles => if outlook.is_too_high() { danger } else { "#f6ecd6" }
    :aborts(_) | :diverts(_) => danger
  }

  verdict_on(outlook, scene.evening).map(words => Row { words, color })
}

// The words are kept clear of the meadow, where the player is aiming.
fn placard_near(pen: Pen, scene: Scene, rows: [Row], spot: Vector) -> List<Plate> {
  clear_of_meadow = meadow_radius + 24.0 + 16.0 * scene.zoom
  above = spot.y - 40.0 * scene.zoom
  upper_rows = F64(rows.size - 1) * placard_row * scene.zoom
  is_in_the_way = -clear_of_meadow < above - meadow.y < clear_of_meadow + upper_rows
  y = if is_in_the_way { meadow.y - clear_of_meadow } else { above }
  placard(pen, rows, Vector { x: spot.x, y }, scene.zoom)
}

// The meadow's edge turns green where this guest could cross it, in the wind that it will find.
fn paint_gates(pen: Pen, scene: Scene, id: Int) {
  guest = scene.evening.guests[id]
  start = guest.flight.place.position
  pace = guest.flight.orders.pace
  gates = Gates(scene.evening.sky, guest.booking.kind, pace, start, scene.route_of(id))
  pen.line_cap = :butt
  for piece in gates.pieces() {
    if piece.gate == :shut { continue }
    width = scene.zoom.sqrt() * if piece.gate == :smooth { 11.0 } else { 4.0 }
    arc(pen, meadow, meadow_radius, piece.from, piece.to, safe, width)
  }

  pen.line_cap = :round
}

// The whole route is dotted, and as much as will really be flown is drawn solid over that.
fn paint_route(pen: Pen, scene: Scene, outlook: Outlook) {
  guest = scene.evening.guests[outlook.id]
  kind = guest.booking.kind
  width = scene.zoom * if scene.selected == outlook.id { 4.0 } else { 2.6 }
  start = scene.position_of(guest)
  pen.set_line_dash([0.1, width * 2.4])
  line(pen, scene.route_of(outlook.id).points.reversed() + [start], color_of(kind), width * 0.8)
  pen.set_line_dash(List<F64>())

  ahead = outlook.track.filter(sample => sample.tick > scene.evening.sky.tick + 1)
  if outlook.ending != :circles {
    points = [start] + ahead.map(sample => sample.place.position)
    line(pen, points, "rgb(10 14 32 / 0.45)", width + 3.0)
    line(pen, points, color_of(kind), width)
  }

  for sample in ahead {
    if is_over_half(sample.wake, kind.wake_limit) {
      disc(pen, sample.place.position, width + 1.0, caution)
    }
  }
}

fn paint_cross(pen: Pen, spot: Vector, zoom: F64) {
  placed(pen, spot, 0.0, zoom, () => {
    disc(pen, Vector {}, 10.0, danger)
    stroke(pen, "M-4 -4 L4 4 M-4 4 L4 -4", "#1a1026", 2.6)
  })
}

// Outlines where the wake that spoils a draft will have got to, which may be nowhere near it yet.
fn paint_coming_wake(pen: Pen, outlook: Outlook) {
  pen.set_line_dash([3.0, 7.0])
  for swirl in outlook.spoiling_wake {
    if not has_curls(swirl) { continue }
    nearness = 1.0 - swirl.place.position.distance_to(outlook.guest.flight.place.position) / 190.0
    faded(pen, nearness, () => {
      disc(pen, swirl.place.position, swirl.radius, "rgb(255 112 136 / 0.12)")
      ring(pen, swirl.place.position, swirl.radius, danger, 1.3)
    })
  }

  pen.set_line_dash(List<F64>())
}

// A fingertip runs along the route again and again, to show how one is drawn.
pub fn paint_example(pen: Pen, scene: Scene, route: Route) {
  share = min((scene.seconds() / 2.2).floor_mod(1.3), 1.0)
  drawn = route.points[..(F64(route.points.size) * share).to_int_clamped(0, route.points.size)]
  tip = drawn.last() else return
  pen.set_line_dash([0.1, 11.0 * scene.zoom])
  line(pen, drawn, "rgb(255 255 255 / 0.7)", 4.0 * scene.zoom)
  pen.set_line_dash(List<F64>())
  disc(pen, tip, 13.0 * scene.zoom, "rgb(255 255 255 / 0.3)")
  ring(pen, tip, 13.0 * scene.zoom, "#ffffff", 2.0)
}
