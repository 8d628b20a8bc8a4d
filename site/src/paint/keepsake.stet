// The drawing that ends an evening, with every flight as a ribbon over the hill.
import browser
import ../evening { Evening }
import ../field
import ../flight { arriving_from }
import ../guest { Guest }
import ../reviews { rating_of, rating_text }
import ../ribbon {
  Rib, Token, mishaps_of, on_ground, on_paper, path_flown, ribs_along, token_radius,
}
import ../ribbon_names { place_names, room_for }
import ../sheet
import ../tags { Tag }
import ../vector { Vector, toward }
import ../verdicts { tally_of }
import ./brushes { Pen, disc, faded, fill, glow, line, placed, polygon, serif, stroke }
import ./figures
import ./ground { contour, paint_inn }

const paper = "#f5ead0"
const ink = "#3d2f3a"
const abort_red = "#c4202f"

// `unfurled` goes from 0 to 1 as the ribbons are drawn in. If one guest is `picked`, the rest pale.
pub data Keepsake { title: Str, evening: read Evening, unfurled: F64 = 1.0, picked: Int? = none }

pub fn paint(pen: Pen, keepsake: Keepsake) {
  paint_paper(pen)
  paint_hill(pen)
  paint_flights(pen, keepsake)
  paint_captions(pen, keepsake)
}

fn Keepsake.opacity_of(self, id: Int) -> F64 {
  if @picked is none or @picked == id { 1.0 } else { 0.12 }
}

// All the ribbons go down first, and all the names last, so that nothing hides a name.
fn paint_flights(pen: Pen, keepsake: Keepsake) {
  guests = keepsake.evening.guests
  for id, guest in guests {
    ribs = ribs_along(path_flown(keepsake.evening, id), guest.booking.kind)
    shown = (F64(ribs.size) * keepsake.unfurled).ceil().to_int_clamped(1, ribs.size)
    faded(pen, keepsake.opacity_of(id), () => paint_ribbon(pen, ribs[..shown], hue_of(guests, id)))
  }

  tags = place_names(keepsake.evening)
  for tag in tags {
    id = tag.bearer.id
    faded(pen, keepsake.opacity_of(id), () => paint_tie(pen, tag, ink_of(guests, id)))
  }

  for id, guest in guests {
    faded(pen, keepsake.opacity_of(id), () => {
      paint_arrival(pen, guest, ink_of(guests, id))
      if keepsake.unfurled == 1.0 {
        for mishap in mishaps_of(guest) { paint_token(pen, mishap.token, mishap.spot) }
      }
    })
  }

  for tag in tags {
    id = tag.bearer.id
    (name, color) = (guests[id].booking.name, ink_of(guests, id))
    faded(pen, keepsake.opacity_of(id), () => {
      write(pen, name, tag.area.middle, "italic 16px", color, most_width: room_for(name))
    })
  }
}

// This ties a name to where its ribbon begins, and has a pale edge to show over other ribbons.
fn paint_tie(pen: Pen, tag: Tag, color: Str) {
  ends = [tag.end_of_tie(), tag.bearer.position]
  line(pen, ends, paper, 3.4)
  line(pen, ends, color, 1.2)
}

// Each kind has its own family of hues, and neighbors within it differ.
fn hue_of(guests: [Guest], id: Int) -> Int {
  kind = guests[id].booking.kind
  shift = [0, 16, -14, 8, -7][guests[..id].count(guest => guest.booking.kind == kind) % 5]
  shift + match kind {
    :goose => 32
    :horse => 203
    :dragon => 280
  }
}

fn ink_of(guests: [Guest], id: Int) -> Text { "hsl({hue_of(guests, id)} 55% 27%)" }

fn paint_paper(pen: Pen) {
  pen.fill_style = "#e6d3aa"
  pen.fill_rect(0, 0, field.width, field.height)
  glow(pen, Vector { x: 480.0, y: 400.0 }, 760.0, "255 250 234", 1.0)
  stroke(pen, frame_at(sheet.outer_frame), "rgb(61 47 58 / 0.6)", 1.6)
  stroke(pen, frame_at(sheet.inner_frame), "rgb(61 47 58 / 0.3)", 0.8)
}

fn frame_at(inset: F64) -> Text {
  "M{inset} {inset} H{field.width - inset} V{field.height - inset} H{inset} Z"
}

fn paint_hill(pen: Pen) {
  for level, radius in [400.0, 335.0, 270.0, 205.0, 145.0] {
    edge = contour(level, radius).map(on_ground)
    polygon(pen, edge, "rgb(120 150 90 / 0.06)")
    line(pen, edge, "rgb(90 80 50 / 0.22)", 0.9)
  }

  rim = List.filled_by(
    61,
    i => on_ground(field.meadow + toward(F64(i) * 6.0) * field.meadow_radius),
  )
  polygon(pen, rim, "#b4c98a")
  line(pen, rim, "#6d8450", 1.3)
  placed(pen, on_ground(ground.inn), 0.0, 0.55, () => paint_inn(pen))
}

fn paint_ribbon(pen: Pen, ribs: [Rib], hue: Int) {
  line(pen, ribs.map(rib => rib.ground), "hsl({hue} 30% 35% / 0.14)", 1.2)
  for i in 0..ribs.size by 18 {
    line(pen, [ribs[i].middle, ribs[i].ground], "hsl({hue} 30% 35% / 0.13)", 0.7)
  }

  // Each piece overlaps the one before, which leaves no hairline between them.
  for i in 1..ribs.size {
    (a, b) = (ribs[max(i - 2, 0)], ribs[i])
    lightness = 40.0 + b.facing.abs() * if b.facing > 0.0 { 12.0 } else { 28.0 }
    corners = [a.middle + a.half, b.middle + b.half, b.middle - b.half, a.middle - a.half]
    polygon(pen, corners, "hsl({hue} 60% {lightness.round()}%)")
  }

  for side in [-1.0, 1.0] {
    line(pen, ribs.map(rib => rib.middle + rib.half * side), "hsl({hue} 55% 28%)", 0.8)
  }
}

// A mount's outline marks where it appeared.
fn paint_arrival(pen: Pen, guest: Guest, color: Str) {
  arrival = arriving_from(guest.booking.bearing)
  placed(
    pen,
    on_paper(arrival.place),
    arrival.heading.angle(),
    0.42,
    () => figures.paint(pen, guest.booking.kind, 1.0, tint: color),
  )
}

fn paint_token(pen: Pen, token: Token, spot: Vector) {
  placed(pen, spot, 0.0, 1.0, () => {
    match token {
      :knot => {
        disc(pen, Vector {}, token_radius, abort_red)
        stroke(pen, "M-3 -3 L3 3 M-3 3 L3 -3", paper, 1.8)
      }
      :loose_end => {
        disc(pen, Vector {}, token_radius, ink)
        stroke(pen, "M-3 3 L3 -3 M-2 -3 H3 V2", paper, 1.6)
      }
    }
  })
}

fn paint_captions(pen: Pen, keepsake: Keepsake) {
  rating = rating_of(keepsake.evening.guests).map(rating_text) else "–"
  tally = "{tally_of(keepsake.evening)}  ·  {rating} ★"
  write_on(pen, sheet.title, 480.0, keepsake.title, style: "normal")
  write_on(pen, sheet.tally, 480.0, tally)
  write_on(pen, sheet.foot, 140.0, "Landing the Winged Horses")
  paint_token(pen, :knot, Vector { x: 726.0, y: sheet.foot.y })
  write_on(pen, sheet.foot, 766.0, "aborted")
  paint_token(pen, :loose_end, Vector { x: 830.0, y: sheet.foot.y })
  write_on(pen, sheet.foot, 872.0, "diverted")
}

fn write_on(pen: Pen, row: sheet.Lettering, x: F64, words: Str, style: Str = "italic") {
  write(pen, words, Vector { x, y: row.y }, "{style} {row.size}px", ink)
}

// Words that would be wider than `most_width` are narrowed to fit.
fn write(pen: Pen, words: Str, at: Vector, font: Str, color: Str, most_width: F64 = field.width) {
  pen.font = "{font} {serif}"
  pen.text_align = :center
  pen.text_baseline = :middle
  pen.stroke_style = "rgb(245 234 208 / 0.9)"
  pen.line_width = 4
  pen.stroke_text(words, at.x, at.y, max_width: most_width)
  pen.fill_style = color
  pen.fill_text(words, at.x, at.y, max_width: most_width)
}
