// Where each flying mount's name goes on the map. Its tag is the name, its signs and the bar under
// them.
import ./area { Area }
import ./field
import ./guest { Guest }
import ./kinds { Kind }
import ./tags { Bearer, Tag, core_of, place_tags }
import ./vector { Vector }

const half_of_map = Vector { x: field.width / 2.0, y: field.height / 2.0 }
const whole_map = Area { middle: half_of_map, half: half_of_map }

const over_meadow = Area {
  middle: field.meadow,
  half: Vector { x: field.meadow_radius, y: field.meadow_radius },
}

// About how far a mount's figure spreads as it's painted at Middle, which its name keeps clear of.
table figure_reach(kind: Kind) -> F64 {
  :goose  => 26.0
  :horse  => 35.0
  :dragon => 44.0
}

pub fn words_for(guest: Guest) -> Text {
  orders = guest.flight.orders
  signs = orders.level.sign + orders.pace.sign
  if signs.is_empty() { guest.booking.name } else { "{guest.booking.name} {signs}" }
}

// A name goes below its mount, if that's free.
pub fn bearer_of(id: Int, kind: Kind, position: Vector, words_width: F64, zoom: F64) -> Bearer {
  half = Vector { x: max(words_width / 2.0, 20.0 * zoom) + 5.0 * zoom, y: 12.5 * zoom }
  Bearer {
    id,
    position,
    reach: figure_reach(kind) * zoom.sqrt(),
    half,
    tied_within: core_of(half),
    side: 180.0,
  }
}

// Where there's room, names keep off the meadow and the `plates` that give the forecast.
pub fn place_names(bearers: [Bearer], plates: [Area], last_frame: [Tag]) -> List<Tag> {
  claim every later in 0..result.size {
    every earlier in 0..later { not result[earlier].area.overlaps(result[later].area) }
  }

  place_tags(bearers, [over_meadow] + plates, last_frame, whole_map)
}
