// Where each guest's name goes in the ribbon drawing, by the spot where its ribbon begins.
import ./area { Area }
import ./evening { Evening }
import ./flight { arriving_from }
import ./guest { Guest }
import ./ribbon { mishaps_of, on_paper, token_radius }
import ./sheet
import ./tags { Bearer, Tag, place_tags }
import ./vector { Vector }

const figure_reach = 21.0

// A name may not fill its box, so its tie goes this far in to meet the letters.
const room_round_letters = Vector { x: 10.0, y: 2.0 }

const half_of_token = Vector { x: token_radius + 1.0, y: token_radius + 1.0 }

// A name's width goes by its letters and not by the font, so it's in the same place everywhere.
pub fn room_for(name: Str) -> F64 { 8.0 * F64(name.char_count() + 1) }

pub fn place_names(evening: Evening) -> List<Tag> {
  claim every later in 0..result.size {
    every earlier in 0..later { not result[earlier].area.overlaps(result[later].area) }
  }

  bearers = List.filled_by(evening.guests.size, id => bearer_of(id, evening.guests[id]))
  mishaps = evening.guests.flat_map(mishaps_of)
  tokens = mishaps.map(mishap => Area { middle: mishap.spot, half: half_of_token })
  place_tags(bearers, tokens, [], sheet.room_for_names())
}

// A name goes on the outer side, away from the ribbon, if that's free.
fn bearer_of(id: Int, guest: Guest) -> Bearer {
  arrival = arriving_from(guest.booking.bearing)
  half = Vector { x: room_for(guest.booking.name) / 2.0 + 3.0, y: 9.0 }
  Bearer {
    id,
    position: on_paper(arrival.place),
    reach: figure_reach,
    half,
    tied_within: half - room_round_letters,
    side: if arrival.heading.y < -0.3 { 180.0 } else { 0.0 },
  }
}
