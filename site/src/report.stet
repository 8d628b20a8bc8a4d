// The panel at the end of an evening, with the visitors' book.
import ./cards { Portrait }
import ./drawing
import ./game
import ./guest { Guest }
import ./nights { night_after }
import ./paint/figures { color_of }
import ./records
import ./reviews { rating_of, rating_text, review_by, star_row, stars_from }
import ./screens
import ./verdicts { fate_of, tally_of }

pub view Report() {
  // The ways out come up where Pause, Hurry and Leave were, so they wait for a late press to pass.
  var is_new = true
  var was_pressed_new = false

  task wait_a_second {
    await sleep(1s)
    @is_new = false
  }

  // A pointer that went down on a disabled button still clicks it, if it's enabled before it lifts.
  // A key's click has no count.
  fn is_meant(click: PointerEvent) -> Bool { click.click_count == 0 or not @was_pressed_new }

  <header class="report">
    <h1 tabindex="-1" autofocus>{screens.night.title}</h1>
    <p class="rating">
      <strong id="rating">"{rating_of(game.evening.guests).map(rating_text) else "–"} ★"</strong>
      <span>
        <span id="tally">{tally_of(game.evening)}</span>
        if records.best_for(screens.night.id) is some(best) {
          <small id="best">"Your best is {rating_text(best)}"</small>
        }
      </span>
    </p>
    <div class="controls" on.pointerdown={@was_pressed_new = @is_new}>
      if night_after(screens.night) is some(next) {
        <button
          class="primary"
          disabled={@is_new}
          on.click={if is_meant(event) { screens.begin(next) }}
        >
          "Next evening"
        </button>
      }
      <button disabled={@is_new} on.click={if is_meant(event) { screens.begin(screens.night) }}>
        "Again"
      </button>
      <button on.click={drawing.save()}>"Save picture"</button>
      <button class="ghost" disabled={@is_new} on.click={if is_meant(event) { screens.leave() }}>
        "Menu"
      </button>
    </div>
  </header>
  <h2 class="book-title">
    "The visitors' book " <small>"Point at a review to pick out its ribbon."</small>
  </h2>
  <ul class="book">
    for id, guest in game.evening.guests key id { <Review id={id} guest={guest}/> }
  </ul>
}

view Review(id: Int, guest: Guest) {
  <li
    tabindex="0"
    class.picked={screens.picked == id}
    style.--kind={color_of(guest.booking.kind)}
    on.pointermove={if not event.touch { screens.pick(id) }}
    on.pointerleave={if not event.touch { screens.pick(none) }}
    on.focus={screens.pick(id)}
    on.blur={screens.pick(none)}
  >
    <Portrait kind={guest.booking.kind}/>
    <strong>{guest.booking.name}</strong>
    if stars_from(guest) is some(stars) {
      <span class="stars" role="img" aria-label={stars.with_noun("star", "stars")}>
        {star_row(stars)}
      </span>
    } else {
      <small class="stars">"not rated"</small>
    }
    <q>{review_by(game.evening.guests, id)}</q>
    <small class="fate">{fate_of(guest)}</small>
  </li>
}
