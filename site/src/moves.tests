// What a player can do with a mount, for tests that make generated runs of moves.
import ./evening { Evening }
import ./field
import ./helpers { route_through }
import ./orders { Order }
import ./route { Route }
import ./vector { Vector }

// A spot is on the meadow or near it, where paths are short.
pub type Spot = (i8, i8)
pub type Move = lead(to: Spot) | land(by: Spot) | land_straight | tap | call_off | order(Order)

pub fn make_move(edit evening: Evening, id: Int, move: Move) {
  match move {
    :lead(to) => evening.assign(id, route_through(evening, id, [on_map(to)]))
    :land(by) => evening.assign(id, route_through(evening, id, [on_map(by), field.meadow]))
    :land_straight => evening.assign(id, route_through(evening, id, [field.meadow]))
    :tap => evening.assign(id, evening.guests[id].flight.route)
    :call_off => evening.assign(id, Route.empty())
    :order(order) => evening.order(id, order)
  }
}

fn on_map(spot: Spot) -> Vector { field.meadow + Vector { x: F64(spot.0), y: F64(spot.1) } }
