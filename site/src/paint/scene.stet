import ../evening { Evening }
import ../forecast { Outlook }
import ../guest { Guest }
import ../route { Route }
import ../ticks
import ../vector { Vector }

// All that one frame shows.
pub data Scene {
  evening: read Evening,
  outlooks: [Outlook],
  selected: Int?,
  draft_route: Route?,
  warnings: [Text],

  // The share of the next tick that has already passed, which keeps motion smooth.
  lead: F64,

  // Mounts and words are enlarged by this on a small screen.
  zoom: F64,
}

pub fn Scene.is_drafting(self, id: Int) -> Bool { @selected == id and @draft_route is not none }

pub fn Scene.route_of(self, id: Int) -> Route {
  if @selected == id and @draft_route is some(route) { return route }
  @evening.guests[id].flight.route
}

pub fn Scene.seconds_since(self, tick: Int) -> F64 {
  ticks.to_seconds(@evening.sky.tick - tick) + @lead / F64(ticks.per_second)
}

pub fn Scene.seconds(self) -> F64 { @seconds_since(0) }

// Where a guest would be if it had kept its heading since some tick.
pub fn Scene.carried_on(self, guest: Guest, since: Int) -> Vector {
  guest.flight.place.position
    + guest.flight.heading * (guest.flight.speed(guest.booking.kind) * @seconds_since(since))
}

pub fn Scene.position_of(self, guest: Guest) -> Vector { @carried_on(guest, @evening.sky.tick) }
