// Each flying mount's name, over a bar of the strength that it has left.
import browser
import ../guest { Guest }
import ../map_names { bearer_of, place_names, words_for }
import ../tags { Bearer, Tag }
import ../vector { Vector }
import ./brushes { Pen, Plate, danger, label_at, label_width, line }
import ./figures { color_of }
import ./scene { Scene }

const dark = "rgb(10 14 32 / 0.7)"

pub fn arrange(pen: Pen, scene: Scene, plates: [Plate], last_frame: [Tag]) -> List<Tag> {
  var bearers = List<Bearer>()
  for id, guest in scene.evening.guests {
    if not guest.is_flying() { continue }
    width = label_width(pen, words_for(guest), scene.zoom)
    bearers.push(bearer_of(id, guest.booking.kind, scene.position_of(guest), width, scene.zoom))
  }

  place_names(bearers, plates.map(plate => plate.area), last_frame)
}

// The lines from names to mounts go first, so that none strikes a name through.
pub fn paint(pen: Pen, scene: Scene, tags: [Tag]) {
  for tag in tags {
    ends = [tag.end_of_tie(), tag.bearer.position]
    line(pen, ends, dark, 3.4 * scene.zoom)
    line(pen, ends, color_of(scene.evening.guests[tag.bearer.id].booking.kind), 1.4 * scene.zoom)
  }

  for tag in tags {
    paint_name(pen, scene, scene.evening.guests[tag.bearer.id], tag.area.middle)
  }
}

fn paint_name(pen: Pen, scene: Scene, guest: Guest, middle: Vector) {
  color = color_of(guest.booking.kind)
  spot = middle - Vector { y: 3.0 * scene.zoom }
  label_at(pen, words_for(guest), spot, color, scene.zoom)

  now = scene.evening.sky.tick
  left = guest.strength_share(now)
  start = spot + Vector { x: -20.0, y: 12.0 } * scene.zoom
  across = Vector { x: 40.0 * scene.zoom }
  line(pen, [start, start + across], dark, 5.0 * scene.zoom)
  line(
    pen,
    [start, start + across * left],
    if guest.is_tiring(now) { danger } else { color },
    2.5 * scene.zoom,
  )
}
