// The panel beside the map while an evening is played.
import icons { Icon }
import ./game

pub view Desk() {
  live wind = game.evening.sky.wind()

  <header class="desk">
    <h1>{game.night.title}</h1>
    <dl>
      <div><dt>"Wind"</dt><dd id="wind">{@wind.describe()}</dd></div>
      <div>
        <dt>"Stalls"</dt>
        <dd id="stalls">"{game.evening.stalls_taken} of {game.evening.stall_count} taken"</dd>
      </div>
    </dl>
    <div class="controls">
      <button on.click={game.toggle_pause()}>
        if game.is_paused {
          <Icon name={icons.play}/>"Resume"
        } else {
          <Icon name={icons.pause}/>"Pause"
        }
      </button>
      <button aria-pressed={game.is_hurried} on.click={game.toggle_hurry()}>
        <Icon name={icons.fast_forward}/>"Hurry"
      </button>
      <button class="ghost" on.click={game.leave()}>"Leave"</button>
    </div>
  </header>
}
