// Where each guest's name goes in the ribbon drawing, by the spot where its ribbon begins.
import ./area { Area }
import ./evening { Evening }
import ./field
import ./flight { arriving_from }
import ./ribbon { on_paper }
import ./tags { Bearer, Tag }
import ./vector { Vector }

const figure_reach = 21.0

// A name's box goes by its letters and not by the font, so the drawing is the same everywhere.
fn half_of(name: Str) -> Vector { Vector { x: 4.0 * F64(name.char_count()) + 7.0, y: 9.0 } }

// A name goes on the outer side, if that's free.
pub fn place_names(evening: Evening) -> List<Tag> {
  claim every later in 0..result.size {
    every earlier in 0..later { not result[earlier].area.overlaps(result[later].area) }
  }

  var tags = List<Tag>()
  for id, guest in evening.guests {
    arrival = arriving_from(guest.booking.bearing)
    start = on_paper(arrival.place)
    outward = if arrival.heading.y < -0.3 { 1.0 } else { -1.0 }
    choices = [30.0, -30.0, -48.0].map(gap => {
      Vector { x: start.x.clamp(84.0, field.width - 84.0), y: start.y + gap * outward }
    })

    middle = choices.first_where(
      choice => not tags.any(tag => would_clash(choice, tag.area.middle))
    ) else choices[0]
    half = half_of(guest.booking.name)
    bearer = Bearer { id, position: start, reach: figure_reach, half }
    tags.push(Tag { bearer, slot: 0, area: Area { middle, half } })
  }

  tags
}

fn would_clash(a: Vector, b: Vector) -> Bool {
  (a.x - b.x).abs() < 92.0 and (a.y - b.y).abs() < 17.0
}
