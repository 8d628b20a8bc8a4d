// Drawing a route with a mouse, a pen or a finger.
import ./field
import ./game { Drag }
import ./route { Sketch }
import ./screens
import ./vector { Vector }

// These are in map units on a roomy map.
const reach = 52.0
const slack = 8.0

// On a map that's fewer screen pixels across than this, mounts and words are enlarged.
const roomy_width = 760.0

pub live is_dragging = game.draft?.hand is some(:pointer(_))

pub fn zoom_for(width: F64) -> F64 { (roomy_width / max(width, 1.0)).clamp(1.0, 2.1) }

fn on_map(event: PointerEvent) -> Vector {
  Vector { x: event.x, y: event.y } * (field.width / event.width)
}

// The nearest flying guest, if one is within reach.
pub fn guest_under(event: PointerEvent) -> Int? {
  if screens.current != :playing { return none }
  var nearest: Int? = none, least = reach * zoom_for(event.width)
  for id, guest in game.evening.guests {
    distance = guest.flight.place.position.distance_to(on_map(event))
    if guest.is_flying() and distance < least {
      nearest = id
      least = distance
    }
  }

  nearest
}

pub fn press(event: PointerEvent) {
  if event.button != 0 or screens.current != :playing or @is_dragging { return }
  game.select(guest_under(event))
  id = game.selected else return
  sketch = Sketch(game.evening.guests[id].flight.place.position)
  game.propose(:pointer(Drag { pointer: event.id, pressed_at: on_map(event), sketch }))
}

pub fn move(event: PointerEvent) {
  var drag = drag_by(event) else return

  // A press a little way off the mount, which then trembles, is a tap and not a path.
  wander = drag.pressed_at.distance_to(on_map(event))
  if drag.sketch.is_blank() and wander < slack * zoom_for(event.width) { return }
  drag.sketch.extend_to(on_map(event))
  game.propose(:pointer(drag))
}

pub fn release(event: PointerEvent) {
  if drag_by(event) is not none { game.fly_draft() }
}

pub fn cancel(event: PointerEvent) {
  if drag_by(event) is not none { game.drop_draft() }
}

fn drag_by(event: PointerEvent) -> Drag? {
  if game.draft?.hand is some(:pointer(drag)) and drag.pointer == event.id { drag } else { none }
}

// A button that's let go in another window may never be reported.
task let_go_on_blur {
  loop {
    await Window.wait_for(["blur"])
    if @is_dragging { game.drop_draft() }
  }
}
