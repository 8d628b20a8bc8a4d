// The panel beside the map while an evening is played.
import icons { Icon }
import ./cards { Card }
import ./clock
import ./dialogs
import ./game
import ./screens
import ./verdicts { news_of }

pub view Desk() {
  live still_to_come = game.evening.guests.count(guest => guest.status == :expected)
  live wind = game.evening.sky.wind()

  <header class="desk">
    <h1 tabindex="-1" autofocus>{screens.night.title}</h1>
    <dl>
      <div><dt>"Wind"</dt><dd id="wind">{@wind.describe()}</dd></div>
      <div>
        <dt>"Stalls"</dt>
        <dd id="stalls">"{game.evening.stalls_taken} of {game.evening.stall_count} taken"</dd>
      </div>
      <div><dt>"To come"</dt><dd id="to-come">"{@still_to_come}"</dd></div>
    </dl>
  </header>
  <div class="controls pinned">
    <button on.click={clock.toggle_pause()}>
      if clock.is_paused {
        <Icon name={icons.play}/>"Resume"
      } else {
        <Icon name={icons.pause}/>"Pause"
      }
    </button>
    <button aria-pressed={clock.is_hurried} on.click={clock.toggle_hurry()}>
      <Icon name={icons.fast_forward}/>"Hurry"
    </button>
    <button class="ghost" aria-label="How to play" on.click={dialogs.show_help(true)}>
      <Icon name={icons.circle_question_mark}/>
    </button>
    <button class="ghost" on.click={screens.ask_to_leave()}>"Leave"</button>
  </div>
  <p class="news" role="status">{news_of(game.evening) else "The lanterns are lit."}</p>
  <ul class="mounts" aria-label="Mounts in the sky" tabindex="-1">
    for id, guest in game.evening.guests key id {
      if guest.is_flying() { <Card id={id} guest={guest}/> }
    }
  </ul>
  <p class="footnote">
    "Each gauge ends at the mount's limit. Wake counts on any drawn path, and crosswind only on "
    "the last run over the meadow. Only an approach can abort, and it has to be at least twice as "
    "long as the mount is high."
  </p>
}
