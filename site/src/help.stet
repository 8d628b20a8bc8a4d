// How to play. The clock stops while this is open.
import widgets/dialog { Dialog }
import widgets/shortcuts
import ./cards { Portrait }
import ./game
import ./keys
import ./kinds { Kind }
import ./paint/figures { color_of }
import ./ticks
import ./wake { fresh_strength, life }

pub view Help() {
  <Dialog class="help" aria-label="How to play" on.close={game.show_help(false)}>
    <h2 tabindex="-1" autofocus>"How to play"</h2>
    <p>
      <b>"Drag from a mount to the meadow."</b>
      " The sky waits while you draw, and tells you how the path will end. "
      "A mount with no path circles until it tires, and then goes to another inn."
    </p>
    <p>
      <b>"Leave room to come down."</b>
      " A way in has to be at least twice as long as the mount is high. "
      "On a shorter one it flies over the meadow, and then circles."
    </p>
    <p>
      <b>"Line up with the wind."</b>
      " Crosswind counts on the last run over the meadow. Cross its edge where it's green, "
      "and best of all where the green is thick."
    </p>
    <p>
      <b>"Keep out of wakes."</b>
      " They count on any path that you draw, though only an approach can abort. With no path, "
      "they cost nothing. They slide downwind, spread, turn blue as they sink, and fade. "
      "Land the small fliers first, or bring the big ones in downwind of them."
    </p>
    <ul class="kinds">
      for kind in Kind.all { <KindFacts kind={kind}/> }
    </ul>
    <p>
      <b>"Earn five stars."</b>
      " A guest takes one off for each of these: an abort, a wake over half its limit on a path, "
      "a crosswind over half its limit as it touches down, and using more than half its time aloft. "
      "A stall always earns at least two."
    </p>
    <details>
      <summary>"Playing with the keyboard"</summary>
      <shortcuts.Sheet commands={keys.commands}/>
    </details>
    <footer><button class="primary" on.click={game.show_help(false)}>"Close"</button></footer>
  </Dialog>
}

view KindFacts(kind: Kind) {
  <li style.--kind={color_of(kind)}>
    <Portrait kind={kind}/>
    <strong>{kind.label}</strong>
    <span>"Bears {kind.crosswind_limit} kn across"</span>
    <span>"Bears a wake of {kind.wake_limit}"</span>
    <span>"Leaves {fresh_strength(kind)}, for {ticks.whole_seconds(life(kind))} s"</span>
    <span>"Tires in {kind.stamina} s"</span>
  </li>
}
