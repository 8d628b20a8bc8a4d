// Playing from the keyboard, where the arrows shape an approach in place of a drag.
import widgets/shortcuts { Command, Listener }
import ./clock
import ./dialogs
import ./dragging
import ./game
import ./orders { Order }
import ./screens
import ./sweep { Sweep, offer_for }

const degrees_per_press = 6.0
const bulge_per_press = 30.0

pub type Key =
  | next
  | left
  | right
  | wider
  | tighter
  | fly
  | drop
  | call_off
  | order(Order)
  | pause
  | hurry

pub const commands: List<Command<Key>> = [
  Command { id: :next, label: "Select the next mount", keys: "n" },
  Command { id: :left, label: "Swing its approach anticlockwise", keys: "left" },
  Command { id: :right, label: "Swing it clockwise", keys: "right" },
  Command { id: :wider, label: "Take a wider way in", keys: "up" },
  Command { id: :tighter, label: "Take a tighter way in", keys: "down" },
  Command { id: :fly, label: "Fly that approach", keys: "enter" },
  Command { id: :drop, label: "Drop the path being drawn", keys: "escape" },
  Command { id: :call_off, label: "Call off its approach, and circle", keys: "c" },
  Command { id: :order(:level(:low)), label: "Order it Low", keys: "1" },
  Command { id: :order(:level(:middle)), label: "Order it Middle", keys: "2" },
  Command { id: :order(:level(:high)), label: "Order it High", keys: "3" },
  Command { id: :order(:pace(:slow)), label: "Order it Slow", keys: "4" },
  Command { id: :order(:pace(:steady)), label: "Order it Steady", keys: "5" },
  Command { id: :order(:pace(:swift)), label: "Order it Swift", keys: "6" },
  Command { id: :pause, label: "Pause or resume", keys: "p" },
  Command { id: :hurry, label: "Hurry or slow down", keys: "h" },
]

var listener = Listener()

pub live sweep: Sweep? = if game.draft?.hand is some(:keys(sweep)) { sweep } else { none }

// A key that has nothing to do is left to the browser, so that Enter still presses a button.
fn applies(key: Key) -> Bool {
  screens.current == :playing and not dialogs.is_asking_to_leave and match key {
    :pause | :hurry => true
    :next => not dragging.is_dragging
    :left | :right | :wider | :tighter | :call_off =>
      game.selected is not none and not dragging.is_dragging
    :order(_) => game.selected is not none
    :fly => @sweep is not none
    :drop => game.draft is not none
  }
}

// Whether a key goes on acting while it's held.
table repeats(key: Key) -> Bool {
  :next or :left or :right or :wider or :tighter => true

  // These come to the same thing however often they're given.
  :call_off or :order(_)                         => true

  // A repeat of Enter or Escape is from a press that has just closed a dialog.
  :fly or :drop                                  => false

  // These would flicker on and off.
  :pause or :hurry                               => false
}

pub fn press(event: KeyEvent) {
  key = @listener.press(event, commands.filter(command => applies(command.id))) else return
  if event.repeat and not repeats(key) { return }
  match key {
    :next => select_next()
    :left => reshape(-degrees_per_press, 0.0)
    :right => reshape(degrees_per_press, 0.0)
    :wider => reshape(0.0, bulge_per_press)
    :tighter => reshape(0.0, -bulge_per_press)
    :fly => game.fly_draft()
    :drop => game.drop_draft()
    :call_off => game.call_off()
    :order(order) => game.give(order)
    :pause => clock.toggle_pause()
    :hurry => clock.toggle_hurry()
  }
}

fn select_next() {
  count = game.evening.guests.size
  first = (game.selected else -1) + 1
  in_turn = List.filled_by(count, i => (first + i) % count)
  game.select(in_turn.first_where(id => game.evening.guests[id].is_flying()))
}

// The first press offers an approach that's in line with the wind, and later ones change it.
fn reshape(turn: F64, bulge: F64) {
  id = game.selected else return
  game.propose(:keys(match @sweep {
    some(sweep) => Sweep {
      turn: (sweep.turn + turn).clamp(-360.0, 360.0),
      bulge: (sweep.bulge + bulge).clamp(-60.0, 300.0),
    }
    none => offer_for(game.evening.guests[id].flight, game.evening.sky.wind())
  }))
}
