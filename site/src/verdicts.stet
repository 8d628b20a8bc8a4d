// Puts forecasts and aborts into words.
import ./evening { Evening }
import ./forecast { Outlook }
import ./guest { Abort, Guest }
import ./harm { Harm }
import ./reviews { is_shaken, star_row, stars_from, stirrer }
import ./ticks

const too_high = "Too high to land: draw a longer way in"

pub fn cause_of(abort: Abort, guest: Guest, guests: [Guest]) -> Text {
  kind = guest.booking.kind
  match abort.hazard {
    :crosswind => "crosswind {abort.air.crosswind} kn, limit {kind.crosswind_limit}"
    :wake => "{stirrer(abort.air, guests)}'s wake {abort.air.wake}, limit {kind.wake_limit}"
  }
}

// One sentence, or two.
pub fn verdict_on(outlook: Outlook, evening: Evening) -> List<Text> {
  match outlook.ending {
    :lands => {
      stars = stars_from(outlook.guest).map(star_row) else panic("a housed guest gives stars")
      ["Lands in {ticks.whole_seconds(outlook.ends_at - evening.sky.tick)} s {stars}"]
    }
    :aborts(abort) => ["Will abort: {cause_of(abort, outlook.guest, evening.guests)}"]
    :diverts(why) => {
      fate = if why == :no_room { "The last stall will be gone" } else { "Will tire on the way" }
      if outlook.is_too_high() { [too_high, fate] } else { [fate] }
    }
    :circles => {
      why = if outlook.is_too_high() { too_high } else { "Path doesn't end on the meadow" }
      if is_shaken(evening.guests[outlook.id]) or not is_shaken(outlook.guest) { return [why] }
      [why, "{stirrer(outlook.guest.roughest, evening.guests)}'s wake will cost a star"]
    }
  }
}

pub fn warning_of(harm: Harm, guests: [Guest]) -> Text {
  name = guests[harm.victim].booking.name
  more = if harm.others > 0 { " (+{harm.others} more)" } else { "" }
  match harm.loss {
    :landing => "Spoils {name}'s landing{more}"
    :star => "Costs {name} a star{more}"
  }
}

// The latest thing that has happened to anyone.
pub fn news_of(evening: Evening) -> Text? {
  var events = List<(Int, Text)>()
  for guest in evening.guests {
    name = guest.booking.name
    if guest.status != :expected {
      events.push((guest.booking.due, "{name} the {guest.booking.kind.name} is here."))
    }

    if guest.aborts.last() is some(abort) {
      events.push((abort.tick, "{name} aborted: {cause_of(abort, guest, evening.guests)}."))
    }

    if guest.is_settled() { events.push((guest.settled_at, "{name}: {fate_of(guest)}.")) }
  }

  events.sorted_by(event => event.0).last()?.1
}

pub fn tally_of(evening: Evening) -> Text {
  diverted = evening.guests.count(guest => guest.status is :diverted(_))
  "{evening.stalls_taken} housed, {diverted} diverted"
}

pub fn fate_of(guest: Guest) -> Text {
  match guest.status {
    :expected => "expected"
    :flying => "aloft"
    :housed(stall) => "housed in stall {stall + 1}"
    :diverted(:tired) => "diverted, too tired"
    :diverted(:sent_on) => "diverted, sent on"
    :diverted(:no_room) => "diverted, no stall left"
  }
}
