// Puts forecasts and aborts into words.
import ./evening { Evening }
import ./forecast { Outlook }
import ./guest { Abort, Guest }
import ./reviews { star_row, stars_from, stirrer }
import ./ticks

pub fn cause_of(abort: Abort, guest: Guest, guests: [Guest]) -> Text {
  kind = guest.booking.kind
  match abort.hazard {
    :crosswind => "crosswind {abort.air.crosswind} kn, limit {kind.crosswind_limit}"
    :wake => "{stirrer(abort.air, guests)}'s wake {abort.air.wake}, limit {kind.wake_limit}"
  }
}

pub fn verdict_on(outlook: Outlook, evening: Evening) -> Text {
  match outlook.ending {
    :lands => {
      stars = stars_from(outlook.guest).map(star_row) else panic("a housed guest gives stars")
      "Lands in {ticks.whole_seconds(outlook.ends_at - evening.sky.tick)} s {stars}"
    }
    :aborts(abort) => "Will abort: {cause_of(abort, outlook.guest, evening.guests)}"
    :diverts(:no_room) => "The last stall will be gone"
    :diverts(_) => "Will tire on the way"
    :circles => "Path doesn't end on the meadow"
  }
}
