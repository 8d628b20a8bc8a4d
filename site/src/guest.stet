// One guest's evening, from its arrival to a stall or to the next inn.
import ./flight { Flight, arriving_from }
import ./kinds { Air, Hazard, Kind }
import ./route { Route }
import ./wake { Place }

// With less than this share of its strength left, a mount is shown to be tiring.
const low_strength = 0.3

// A guest appears at the tick that it's due, at the edge of the map, on a bearing from the meadow.
pub data Booking { name: Text, kind: Kind, due: Size, bearing: F64 }

pub type Diversion = tired | sent_on | no_room
pub type Status = expected | flying | housed(stall: Int) | diverted(why: Diversion)

pub data Abort { hazard: Hazard, air: Air, place: Place, tick: Int }

pub data Guest {
  booking: Booking,
  flight: Flight,
  status: Status = :expected,

  // The air where it is now, or where its flight ended.
  air: Air = Air {},

  // The roughest air that it has met on any drawn path, even one that it aborted.
  roughest: Air = Air {},
  aborts: List<Abort> = [],

  // The ticks of strength that it has used up by hurrying, over and above its time aloft.
  strain: Size = 0,

  // The tick when it was housed or diverted.
  settled_at: Int = 0,
}

pub fn Guest.new(take booking: Booking) -> Guest {
  Guest { flight: arriving_from(booking.bearing), booking }
}

pub fn Guest.is_flying(self) -> Bool { @status is :flying }
pub fn Guest.is_housed(self) -> Bool { @status is :housed(_) }
pub fn Guest.is_settled(self) -> Bool { @status is :housed(_) | :diverted(_) }
pub fn Guest.is_landing(self) -> Bool { @is_flying() and @flight.is_landing() }
pub fn Guest.has_route(self) -> Bool { @is_flying() and @flight.has_route() }

pub spec fn Guest.is_within_limits(self) -> Bool {
  (not @flight.is_landing() or @air.wake <= @booking.kind.wake_limit)
    and (not @flight.is_touching_down() or @air.crosswind <= @booking.kind.crosswind_limit)
}

// The tick when its wings give out, unless it strains them further.
pub fn Guest.deadline(self) -> Int { @booking.due + @booking.kind.stamina_ticks() - @strain }

pub fn Guest.strength_share(self, tick: Int) -> F64 {
  F64(@deadline() - tick) / F64(@booking.kind.stamina_ticks())
}

pub fn Guest.is_tiring(self, tick: Int) -> Bool { @strength_share(tick) < low_strength }

// How long it can stay aloft at its present pace.
pub fn Guest.ticks_left(self, tick: Int) -> Int {
  (@deadline() - tick).ceil_div(@flight.orders.pace.effort)
}

pub fn Guest.fly(edit self, tick: Int) {
  match @status {
    :expected if tick >= @booking.due => @status = :flying
    :flying => {
      @flight.advance(@booking.kind)
      @strain += @flight.orders.pace.effort - 1
    }
    else => {}
  }
}

// Where a guest's flight has got to a tick later, before it feels the air there.
pub spec fn Guest.next_flight(self) -> Flight {
  if @is_flying() { @flight.advanced(@booking.kind) } else { @flight }
}

// Whether this guest did right by the air that it felt at the end of `flown`. Over a limit it gave
// up its route on the spot and recorded why, and otherwise it flew on with no abort.
pub spec fn Guest.has_heeded_air(self, flown: Flight, earlier: [Abort], tick: Int) -> Bool {
  is_too_rough = flown.is_landing() and @air.wake > @booking.kind.wake_limit
  is_too_windy = flown.is_touching_down() and @air.crosswind > @booking.kind.crosswind_limit
  if not is_too_rough and not is_too_windy {
    return identical(@flight, flown) and identical(@aborts[..], earlier)
  }

  abort = @aborts.last() else return false
  identical(@aborts[..@aborts.size - 1], earlier)
    and abort.hazard == (if is_too_rough { Hazard.wake } else { Hazard.crosswind })
    and abort.air == @air
    and abort.tick == tick
    and identical(abort.place, flown.place)
    and identical(@flight.place, flown.place)
    and identical(@flight.heading, flown.heading)
    and not @flight.is_landing()
    and @flight.route.points.is_empty()
}

// Whether this guest remembers the roughest wake of all its paths, now that it has felt the air at
// the end of a tick.
pub spec fn Guest.remembers_roughest(self, had_route: Bool, earlier: Air) -> Bool {
  @roughest == if had_route and @air.wake > earlier.wake { @air } else { earlier }
}

// Has the guest feel the air where it is. A wake can spoil any part of an approach, but a
// crosswind only the touchdown. `had_route` is whether it came here along a drawn path.
pub fn Guest.meet(edit self, air: Air, had_route: Bool, tick: Int) {
  claim @air == air and identical(@booking, old @booking)
  claim @has_heeded_air(old @flight, old @aborts, tick)
  claim @remembers_roughest(had_route, old @roughest)

  @air = air
  if had_route and air.wake > @roughest.wake { @roughest = air }
  if not @flight.is_landing() { return }
  felt = if @flight.is_touching_down() { air } else { Air { ..air, crosswind: 0 } }
  if @booking.kind.hazard_in(felt) is some(hazard) {
    @aborts.push(Abort { hazard, air, place: @flight.place, tick })
    @flight.take_route(Route.empty())
  }
}

// Ends the flight if the guest has landed, has tired, or has no stall left to hope for.
pub fn Guest.settle(edit self, free_stall: Int?, tick: Int) {
  stall = free_stall else {
    @end_flight(:diverted(:no_room), tick)
    return
  }

  if @flight.has_landed() {
    @end_flight(:housed(stall), tick)
  } else if tick >= @deadline() {
    @end_flight(:diverted(:tired), tick)
  }
}

// All that settling may change is the status of a flying guest, and that only for a good reason.
pub spec fn Guest.is_outcome_of(self, was: Guest, tick: Int) -> Bool {
  if not was.is_flying() { return identical(self, was) }
  if @is_settled() and @settled_at != tick { return false }
  identical(self, Guest { ..was, status: @status, settled_at: @settled_at }) and match @status {
    :flying => tick < @deadline() and not @flight.has_landed()
    :housed(_) => @flight.has_landed()
    :diverted(:tired) => tick >= @deadline() and not @flight.has_landed()
    :diverted(:no_room) => true
    :expected | :diverted(:sent_on) => false
  }
}

pub fn Guest.end_flight(edit self, status: Status, tick: Int) {
  @status = status
  @settled_at = tick
}
