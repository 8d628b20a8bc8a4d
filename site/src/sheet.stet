// How the ribbon drawing's sheet is laid out. It's the size of the map.
import ./area { Area }
import ./field
import ./vector { Vector }

// How far in from the edge the frame's two lines are.
pub const outer_frame = 18.0
pub const inner_frame = 24.0

// A row of words, by the height of its middle and the size of its letters.
pub data Lettering { y: F64, size: F64 }

pub const title = Lettering { y: 64.0, size: 38.0 }
pub const tally = Lettering { y: 99.0, size: 18.0 }
pub const foot = Lettering { y: 754.0, size: 16.0 }

const clearance = 4.0

// This is inside the frame, below the title and the tally, and above the words at the foot.
pub fn room_for_names() -> Area {
  top = tally.y + tally.size / 2.0 + clearance
  bottom = foot.y - foot.size / 2.0 - clearance
  Area {
    middle: Vector { x: field.width, y: top + bottom } / 2.0,
    half: Vector { x: field.width / 2.0 - inner_frame - clearance, y: (bottom - top) / 2.0 },
  }
}
