// The panel at the end of an evening, with the visitors' book.
import ./cards { Portrait }
import ./drawing
import ./game
import ./guest { Guest }
import ./nights { night_after }
import ./paint/figures { color_of }
import ./presses { Wait, WaitingButton }
import ./records
import ./reviews { rating_of, rating_text, review_by, star_row, stars_from }
import ./screens
import ./verdicts { fate_of, tally_of }

pub view Report() {
  // The ways out come up where Pause, Hurry and Leave were, so they wait for a late press to pass.
  var wait = Wait()

  task wait_a_second {
    await sleep(1s)
    @wait.end()
  }

  <header class="report">
    <h1 tabindex="-1" autofocus>{screens.night.title}</h1>
    <p class="rating">
      <strong id="rating">"{rating_of(game.evening.guests).map(rating_text) else "–"} ★"</strong>
      <span>
        <span id="tally">{tally_of(game.evening)}</span>
        if records.best_for(screens.night.id) is some(best) {
          <small id="best">"Your best is {rating_text(best)}"</small>
        }
      </span>
    </p>
    <div class="controls" on.pointerdown={@wait.note_press()}>
      if night_after(screens.night) is some(next) {
        <WaitingButton class="primary" wait={@wait} on.press={screens.begin(next)}>
          "Next evening"
        </WaitingButton>
      }
      <WaitingButton wait={@wait} on.press={screens.begin(screens.night)}>"Again"</WaitingButton>
      <button on.click={drawing.save()}>"Save picture"</button>
      <WaitingButton class="ghost" wait={@wait} on.press={screens.leave()}>"Menu"</WaitingButton>
    </div>
  </header>
  <h2 class="book-title">
    "The visitors' book " <small>"Point at a review to pick out its ribbon."</small>
  </h2>
  <ul class="book">
    for id, guest in game.evening.guests key id { <Review id={id} guest={guest}/> }
  </ul>
}

view Review(id: Int, guest: Guest) {
  <li
    tabindex="0"
    class.picked={screens.picked == id}
    style.--kind={color_of(guest.booking.kind)}
    on.pointermove={if not event.touch { screens.pick(id) }}
    on.pointerleave={if not event.touch { screens.pick(none) }}
    on.focus={screens.pick(id)}
    on.blur={screens.pick(none)}
  >
    <Portrait kind={guest.booking.kind}/>
    <strong>{guest.booking.name}</strong>
    if stars_from(guest) is some(stars) {
      <span class="stars" role="img" aria-label={stars.with_noun("star", "stars")}>
        {star_row(stars)}
      </span>
    } else {
      <small class="stars">"not rated"</small>
    }
    <q>{review_by(game.evening.guests, id)}</q>
    <small class="fate">{fate_of(guest)}</small>
  </li>
}
