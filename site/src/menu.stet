// The first screen's panel, where an evening is chosen.
import locale
import ./dialogs
import ./nights { Night, season }
import ./records
import ./reviews { rating_text }
import ./screens
import ./tonight

pub view Menu() {
  var today = locale.local_date(Clock.now())

  // The menu may be left open overnight. A hidden tab gets no frames, and catches up when it's
  // shown.
  task follow_the_date {
    loop {
      await sleep(1s)
      _ = await Window.next_frame()
      @today = locale.local_date(Clock.now())
    }
  }

  <header class="welcome">
    <h1>"Landing the Winged Horses"</h1>
    <p>
      "One hilltop inn, one meadow, and a sky full of tiring mounts. "
      "Drag a path for each, and mind the rough air that big wings leave behind."
    </p>
  </header>
  <ol class="nights">
    for number, night in season {
      <li><NightButton night={night} number="{number + 1}"/></li>
    }
    if @today is some(date) {
      <li><NightButton night={tonight.night_of(date)} number="☾"/></li>
    }
  </ol>
  <button class="ghost" on.click={dialogs.show_help(true)}>"How to play"</button>
}

// This lies over the demo, and starts the first evening that hasn't been played.
pub view StartButton() {
  live next = season.first_where(night => records.best_for(night.id) is none) else season[0]

  <button class="primary start" on.click={screens.begin(@next)}>"Open the inn"</button>
}

view NightButton(night: Night, number: Str) {
  <button class="plain night" aria-label="Play {night.title}" on.click={screens.begin(night)}>
    <span class="numeral">{number}</span>
    <span><strong>{night.title}</strong><small>{night.blurb}</small></span>
    if records.best_for(night.id) is some(best) {
      <span class="best">"{rating_text(best)} ★"</span>
    }
  </button>
}
