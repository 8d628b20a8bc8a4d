// How to play. The clock stops while this is open.
import widgets/dialog { Dialog }
import widgets/shortcuts
import ./cards { Portrait }
import ./dialogs
import ./flight { climb_per_second, glide_length, sink_per_second }
import ./keys
import ./kinds { Kind }
import ./orders { Level, Pace }
import ./paint/figures { color_of }
import ./ticks
import ./wake { fresh_strength, life }

const climbing_and_sinking =
  "A mount climbs {climb_per_second} a second and sinks {sink_per_second}"

pub view Help() {
  <Dialog class="help" aria-label="How to play" on.close={dialogs.show_help(false)}>
    <h2 tabindex="-1" autofocus>"How to play"</h2>
    <p>
      <b>"Drag from a mount to the meadow."</b>
      " The sky waits while you draw, and tells you how the path will end. "
      "A mount with no path circles until it tires, and then goes to another inn."
    </p>
    <p>
      <b>"Leave room to come down."</b>
      " A way in has to be at least twice as long as the mount is high, whatever its level. "
      "On a shorter one it makes for its level, flies over the meadow, and then circles."
    </p>
    <p>
      <b>"Fly high or low."</b>
      " The selected card sets a mount's level, as do the keys 1 to 3. "
      "Low {Level.low.sign} is a height of {Level.low.height}, Middle is {Level.middle.height}, "
      "and High {Level.high.sign} is {Level.high.height}. {climbing_and_sinking}, "
      "until it starts to glide. Horses and dragons do that with {glide_length(:horse)} to go. "
      "A goose waits until {glide_length(:goose)} to go, "
      "or until what's left is twice its height, if that comes first."
    </p>
    <p>
      <b>"Fly slow or swift."</b>
      " The card sets its pace too, as do the keys 4 to 6. "
      "Slow {Pace.slow.sign} is three quarters of Steady, and Swift {Pace.swift.sign} is five quarters. "
      "Swift uses up strength twice as fast, and Slow saves none. "
      "An order is given at once, keeps the path, and lasts until you change it."
    </p>
    <p>
      <b>"Line up with the wind."</b>
      " Crosswind counts on the last run over the meadow. Cross its edge where it's green, "
      "and best of all where the green is thick."
    </p>
    <p>
      <b>"Keep out of wakes."</b>
      " They count on any path that you draw, though only an approach can abort. With no path, "
      "they cost nothing. They slide downwind, spread, sink and fade. They're gold above Middle, "
      "and go from white to blue below it. "
      "Land the small fliers first, send them over the top, or bring the big ones in downwind."
    </p>
    <p>
      <b>"See whom it hurts."</b>
      " If a path or an order would spoil another's landing or cost it a star, "
      "the map and the card say whose. You can still go ahead."
    </p>
    <ul class="kinds">
      for kind in Kind.all { <KindFacts kind={kind}/> }
    </ul>
    <p>
      <b>"Earn five stars."</b>
      " A guest takes one off for each of these: an abort, a wake over half its limit on a path, "
      "a crosswind over half its limit as it touches down, and using more than half its time aloft. "
      "A stall always earns at least two."
    </p>
    <details>
      <summary>"Playing with the keyboard"</summary>
      <shortcuts.Sheet commands={keys.commands}/>
    </details>
    <footer><button class="primary" on.click={dialogs.show_help(false)}>"Close"</button></footer>
  </Dialog>
}

view KindFacts(kind: Kind) {
  <li style.--kind={color_of(kind)}>
    <Portrait kind={kind}/>
    <strong>{kind.label}</strong>
    <span>"Bears {kind.crosswind_limit} kn across"</span>
    <span>"Bears a wake of {kind.wake_limit}"</span>
    <span>"Leaves {fresh_strength(kind)}, for {ticks.whole_seconds(life(kind))} s"</span>
    <span>"Tires in {kind.stamina} s"</span>
  </li>
}
