// Which screen shows, and how the page goes from the menu to an evening, to its report, and back.
import ./clock
import ./demo
import ./dialogs
import ./game
import ./nights { Night, season }
import ./records
import ./reviews { rating_of }
import ./ticks

// The last guest gets this long to reach its stall before the report.
const closing_ticks = 3 * ticks.per_second

pub type Screen = menu | playing | report

pub var current = Screen.menu

// The evening that was last chosen. Behind the menu, the map has the demo instead.
pub var night: Night = season[0]

// The guest whose ribbon stands out in the report.
pub var picked: Int? = none

// The visitors' book isn't opened while anyone is aloft or still to come.
tested claim if @current == :report { game.evening.is_over() }

pub fn begin(chosen: Night) {
  @current = :playing
  @night = chosen
  @picked = none
  clock.restart()
  game.open(chosen.begin())
}

pub fn ask_to_leave() {
  // A drag can't go on behind the question, and its end might never be heard.
  if game.draft?.hand is some(:pointer(_)) { game.drop_draft() }
  if game.evening.is_over() { leave() } else { dialogs.show_leaving(true) }
}

pub fn leave() {
  @current = :menu
  dialogs.show_leaving(false)
  begin_demo()
}

fn begin_demo() {
  clock.run_normally()
  game.open(demo.begin())
}

pub fn pick(id: Int?) { @picked = id }

pub fn pass_time(seconds: F64) {
  if @current == :report or clock.is_held { return }
  clock.run_for(seconds, () => game.step(is_demo: @current == :menu))
  now = game.evening.sky.tick
  if game.evening.guests.all(
    guest => guest.is_settled() and now > guest.settled_at + closing_ticks
  ) {
    close_evening()
  }
}

fn close_evening() {
  if @current == :menu { begin_demo() } else { @current = :report }
}

// This doesn't wait for the report, since the page may be closed before that comes.
task keep_rating {
  run while @current != :menu and game.evening.is_over()

  if rating_of(game.evening.guests) is some(rating) { records.note(@night.id, rating) }
}
