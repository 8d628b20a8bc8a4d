// Words that rise from the map for a moment when something happens.
import browser
import ../reviews { star_row, stars_from }
import ../vector { Vector }
import ./brushes { Pen, danger, faded, label, ring }
import ./scene { Scene }

const notice_seconds = 2.6

pub fn paint(pen: Pen, scene: Scene) {
  for guest in scene.evening.guests {
    if guest.aborts.last() is some(abort) {
      words = if abort.hazard == :wake { "Rough air!" } else { "Crosswind!" }
      paint_notice(pen, scene, words, danger, abort.place.position, abort.tick)
    }

    spot = guest.flight.place.position
    if guest.status is :diverted(why) {
      words = match why {
        :tired => "Too tired"
        :sent_on => "Sent on"
        :no_room => "No room"
      }

      paint_notice(pen, scene, words, danger, spot, guest.settled_at)
    } else if stars_from(guest) is some(stars) {
      paint_notice(pen, scene, star_row(stars), "#ffd66e", spot, guest.settled_at)
    }
  }
}

fn paint_notice(pen: Pen, scene: Scene, words: Str, color: Str, spot: Vector, since: Int) {
  share = scene.seconds_since(since) / notice_seconds
  if share >= 1.0 { return }
  faded(pen, 1.0 - share * 2.5, () => ring(pen, spot, 12.0 + 170.0 * share, color, 2.5))
  faded(pen, (1.0 - share) * 3.0, () => {
    label(pen, words, spot - Vector { y: 26.0 + 36.0 * share }, color, scene.zoom * 1.4)
  })
}
