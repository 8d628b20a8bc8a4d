// The advice that goes with the first evening.
import ./evening { Evening }
import ./route { Route }
import ./sweep { offer_for }

// A route to show the player, until the first guest has been given one that lands.
pub fn example_route(evening: Evening) -> Route? {
  guest = evening.guests[0]
  if not guest.is_flying() or guest.is_landing() { return none }
  offer_for(guest.flight, evening.sky.wind()).sketch_from(guest.flight.place.position).route()
}

pub fn advice(evening: Evening, is_drawing: Bool) -> Text? {
  if is_drawing {
    return "Cross the meadow's edge where it's green, in line with the wind."
  }

  guest = try evening.guests.first_where(guest => guest.is_flying() and not guest.is_landing())
  name = guest.booking.name
  match guest.booking.kind {
    :horse => "Drag a path from {name} to the meadow."
    :dragon => "{name} leaves a huge wake. Mind where the wind will take it."
    :goose => "{name} can't bear much wake. Go round it, or wait for it to fade."
  }
}
