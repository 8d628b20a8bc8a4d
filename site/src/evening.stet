// An evening at the inn: the guests, the sky that they share, and the stable. A guest's id is its
// position in `guests`.
import ./guest { Booking, Guest }
import ./kinds { Air }
import ./orders { Order, Orders }
import ./route { Route }
import ./stable
import ./ticks
import ./wake { Mark, Sky, air_at }
import ./wind { Weather }

pub const ticks_between_marks = 5

pub type Evening {
  pub readonly guests: List<Guest>,
  pub readonly sky: Sky,
  pub readonly stall_count: Size,

  // Stalls are given out in order, so this is also the next free one.
  pub readonly stalls_taken: Size = 0,
}
  claim stable.is_in_order(@guests, @stalls_taken, @stall_count)
  // Everyone is housed or diverted by the time that their wings give out.
  claim every guest in @guests { guest.is_settled() or @sky.tick < guest.deadline() }
  // No order keeps anyone aloft for longer than its kind's time, and everyone arrives fresh.
  claim every guest in @guests {
    guest.is_settled()
      or @sky.tick < guest.booking.due + guest.booking.kind.stamina * ticks.per_second
  }
  claim every guest in @guests {
    if guest.status == :expected {
      guest.strain == 0 and guest.flight.orders == Orders { level: :middle, pace: :steady }
    }
  }
  // Every mark was left by a guest of this evening, while it was aloft.
  claim every mark in @sky.marks { is_from_a_flight(mark, @guests) }
  // A flight ends on the tick that it lands, so anyone aloft with no route is circling.
  claim every guest in @guests { guest.is_settled() or not guest.flight.has_landed() }
  // Nobody is housed from the air, or from anywhere but the meadow.
  claim every guest in @guests {
    if guest.is_housed() { guest.flight.is_on_the_meadow() }
  }
  // Nobody has touched down in air that was over their limits.
  claim every guest in @guests {
    if guest.is_housed() {
      guest.air.crosswind <= guest.booking.kind.crosswind_limit
        and guest.air.wake <= guest.booking.kind.wake_limit
    }
  }

pub fn Evening.new(bookings: [Booking], weather: Weather, stall_count: Size) -> Evening {
  claim result.sky.marks.is_empty() and result.sky.tick == 0
  claim identical(result.sky.weather, weather)
  claim result.guests.size == bookings.size and result.stall_count == stall_count
  claim every id, guest in result.guests {
    identical(guest.booking, bookings[id]) and guest.status == :expected and guest.aborts.is_empty()
  }

  Evening { guests: bookings.map(booking => Guest(booking)), sky: Sky(weather), stall_count }
}

pub fn Evening.is_over(self) -> Bool {
  claim result == every guest in @guests { guest.status is :housed(_) | :diverted(_) }

  // Whatever the player does, it's over a minute after the last guest was due.
  claim if every guest in @guests { @sky.tick >= guest.booking.due + 60 * ticks.per_second } {
    result
  }

  @guests.all(guest => guest.is_settled())
}

// Gives a flying guest a new route. Drawing one stirs no air.
pub fn Evening.assign(edit self, id: Int, take route: Route) {
  require not route.is_spent()
  spec was = (old @guests)[id]
  claim changes_only(id, self, old self)
  claim if was.is_flying() {
    identical(@guests[id], Guest { ..was, flight: @guests[id].flight })
      and identical(@guests[id].flight.place, was.flight.place)
      and identical(@guests[id].flight.heading, was.flight.heading)
      and identical(@guests[id].flight.route.points, old route.points)
      and @guests[id].flight.orders == was.flight.orders
  } else {
    identical(@guests[id], was)
  }

  // A new way in that's shorter than twice the mount's height is no approach. Any other route is
  // taken as it is.
  spec is_too_short = old route.finish == :lands
    and old route != was.flight.route
    and (old route).length_from(was.flight.place.position) < 2.0 * was.flight.place.height - 1e-10
  claim if was.is_flying() {
    if is_too_short {
      not @guests[id].is_landing()
    } else {
      identical(@guests[id].flight.route, old route)
    }
  }

  if @guests[id].is_flying() { @guests[id].flight.take_route(route) }
}

// Changes one of a flying guest's orders, and nothing else about it or its path.
pub fn Evening.order(edit self, id: Int, order: Order) {
  spec was = (old @guests)[id]
  claim changes_only(id, self, old self)
  claim if was.is_flying() {
    identical(@guests[id], Guest { ..was, flight: @guests[id].flight })
      and identical(@guests[id].flight.place, was.flight.place)
      and identical(@guests[id].flight.heading, was.flight.heading)
      and identical(@guests[id].flight.route, was.flight.route)
      and @guests[id].flight.orders == match order {
        :level(level) => Orders { level, pace: was.flight.orders.pace }
        :pace(pace) => Orders { level: was.flight.orders.level, pace }
      }
  } else {
    identical(@guests[id], was)
  }

  if @guests[id].is_flying() { @guests[id].flight.take_order(order) }
}

pub fn Evening.send_on(edit self, id: Int) {
  spec was = (old @guests)[id]
  claim changes_only(id, self, old self)
  claim if was.is_flying() {
    identical(@guests[id], Guest { ..was, status: :diverted(:sent_on), settled_at: @sky.tick })
  } else {
    identical(@guests[id], was)
  }

  if @guests[id].is_flying() { @guests[id].end_flight(:diverted(:sent_on), @sky.tick) }
}

// Moves on by one tick. Everyone flies before anyone feels the air, so their order doesn't matter.
pub fn Evening.step(edit self) {
  claim @sky.tick == old @sky.tick + 1
  claim follows_from(@guests, old @guests) and @stall_count == old @stall_count

  // The air moves with the wind, and the weather stays the one that the evening began with.
  claim identical(@sky.drift, (old @sky).drift + (old @sky).drift_in_a_tick())
  claim identical(@sky.weather, old @sky.weather)

  // The only new marks are where mounts that were still aloft have just flown.
  claim identical(@sky.marks[..old @sky.marks.size], (old @sky.marks)[..])
  claim every i in old @sky.marks.size..@sky.marks.size {
    is_true_mark(@sky.marks[i], @sky, @guests)
      and not (old @guests)[@sky.marks[i].guest].is_settled()
  }

  // Four times a second, every mount aloft leaves a mark, whatever it's doing or has done.
  claim every id, guest in @guests {
    if @sky.tick % 5 == 0 and guest.status != :expected and not (old @guests)[id].is_settled() {
      any i in old @sky.marks.size..@sky.marks.size { @sky.marks[i].guest == id }
    }
  }

  // Everyone aloft has felt the air where they are, and nobody flies on with an approach in air
  // that's over their limits.
  claim every id, guest in @guests {
    if guest.status != :expected and not (old @guests)[id].is_settled() {
      guest.air == air_around(@sky, id, guest) and guest.is_within_limits()
    }
  }

  // Everyone aloft moves on by one tick's flying, and aborts if the air there is over a limit, but
  // never otherwise.
  claim every id, was in old @guests {
    if @guests[id].status != :expected and not was.is_settled() {
      @guests[id].has_heeded_air(was.next_flight(), was.aborts, @sky.tick)
    }
  }

  // A review goes by the roughest wake on any drawn path, even an aborted one, and by no other.
  claim every id, was in old @guests {
    if @guests[id].status != :expected and not was.is_settled() {
      @guests[id].remembers_roughest(was.flight.has_route(), was.roughest)
    }
  }

  // No wake that's met along a drawn path is overlooked, or later forgotten. This doesn't ask
  // `has_route`, as the code does, so that a slip in that can't hide.
  claim every id, was in old @guests {
    @guests[id].roughest.wake >= was.roughest.wake
      and (not was.is_flying()
        or was.flight.route.points.is_empty()
        or @guests[id].roughest.wake >= @guests[id].air.wake)
  }

  // Orders last, even through an abort. A tick at Swift uses up a second tick of strength, and
  // nothing gives any back.
  claim every id, was in old @guests { has_kept_pace(@guests[id], was) }

  // Nobody appears, is housed or is diverted without cause, and no cause is ignored.
  claim every id, was in old @guests {
    was.is_settled() or has_cause(@guests[id], was, @sky.tick, @stalls_taken == @stall_count)
  }

  // Nobody is kept circling over a full stable, or blamed for tiring there.
  claim every id, was in old @guests {
    if old @stalls_taken == @stall_count and not was.is_settled() {
      @guests[id].status is :expected | :diverted(:no_room)
    }
  }

  // The tick that ends a path is still flown along it, so this is noted before anyone moves.
  had_routes = @guests.map(guest => guest.flight.has_route())
  @sky.advance()
  fly_all(edit @guests, @sky.tick)
  if @sky.tick % ticks_between_marks == 0 { leave_marks(edit @sky, @guests) }
  feel_the_air(edit @guests, @sky, had_routes)
  stable.settle_all(edit @guests, edit @stalls_taken, @stall_count, @sky.tick)
}

fn fly_all(edit guests: List<Guest>, tick: Int) {
  claim follows_from(guests, old guests)
  claim every id, was in old guests { guests[id].is_settled() == was.is_settled() }
  claim every id, was in old guests {
    (guests[id].status == :expected) == (was.status == :expected and tick < was.booking.due)
      and identical(guests[id].flight, was.next_flight())
      and identical(guests[id].aborts, was.aborts)
      and guests[id].roughest == was.roughest
      and has_kept_pace(guests[id], was)
  }

  claim guests.count(guest => guest.is_housed()) == (old guests).count(guest => guest.is_housed())

  for edit guest in guests { guest.fly(tick) }
}

fn leave_marks(edit sky: Sky, guests: [Guest]) {
  claim sky.tick == old sky.tick
  claim identical(sky.drift, old sky.drift) and identical(sky.weather, old sky.weather)
  claim identical(sky.marks[..old sky.marks.size], (old sky.marks)[..])
  claim every i in old sky.marks.size..sky.marks.size {
    is_true_mark(sky.marks[i], sky, guests) and guests[sky.marks[i].guest].is_flying()
  }

  claim every id, guest in guests {
    if guest.is_flying() {
      any i in old sky.marks.size..sky.marks.size { sky.marks[i].guest == id }
    }
  }

  for id, guest in guests {
    // Each mark so far is where a flying guest is.
    invariant every i in old sky.marks.size..sky.marks.size {
      is_true_mark(sky.marks[i], sky, guests) and guests[sky.marks[i].guest].is_flying()
    }

    if guest.is_flying() {
      sky.mark(id, guest.booking.kind, guest.flight.place, guest.flight.heading)
    }
  }
}

fn feel_the_air(edit guests: List<Guest>, sky: Sky, had_routes: [Bool]) {
  proved require had_routes.size == guests.size
  claim follows_from(guests, old guests)
  claim every id, was in old guests {
    guests[id].status == was.status
      and identical(guests[id].flight.place, was.flight.place)
      and guests[id].flight.orders == was.flight.orders
      and guests[id].strain == was.strain
  }

  claim every id, was in old guests {
    if was.is_flying() {
      guests[id].has_heeded_air(was.flight, was.aborts, sky.tick)
        and guests[id].remembers_roughest(had_routes[id], was.roughest)
    } else {
      identical(guests[id], was)
    }
  }

  claim every id, guest in guests {
    if guest.is_flying() {
      guest.air == air_around(sky, id, guest) and guest.is_within_limits()
    }
  }

  claim guests.count(guest => guest.is_housed()) == (old guests).count(guest => guest.is_housed())

  swirls = sky.swirls()
  for id, edit guest in guests {
    if not guest.is_flying() { continue }
    air = air_at(swirls, sky.wind(), id, guest.flight.place, guest.flight.heading)
    guest.meet(air, had_routes[id], sky.tick)
  }
}

// These are the same guests, those who had arrived still have, and nothing more has happened to
// those who were settled.
spec fn follows_from(guests: [Guest], earlier: [Guest]) -> Bool {
  guests.size == earlier.size and every id, was in earlier {
    identical(guests[id].booking, was.booking)
      and (was.status == :expected or guests[id].status != :expected)
      and (not was.is_settled() or identical(guests[id], was))
  }
}

// The sky, the stable and every other guest are just as they were.
spec fn changes_only(id: Int, evening: Evening, earlier: Evening) -> Bool {
  identical(evening.sky, earlier.sky)
    and evening.stall_count == earlier.stall_count
    and evening.stalls_taken == earlier.stalls_taken
    and evening.guests.size == earlier.guests.size
    and every other, was in earlier.guests { other == id or identical(evening.guests[other], was) }
}

spec fn has_kept_pace(guest: Guest, was: Guest) -> Bool {
  was_swift = was.is_flying() and was.flight.orders.pace == :swift
  guest.flight.orders == was.flight.orders
    and guest.strain == was.strain + if was_swift { 1 } else { 0 }
}

// Whether a guest who wasn't yet settled has good reason for the status that it has now.
spec fn has_cause(guest: Guest, was: Guest, tick: Int, is_stable_full: Bool) -> Bool {
  is_here = was.is_flying() or tick >= was.booking.due
  is_tired = tick + guest.strain >= was.booking.due + was.booking.kind.stamina * ticks.per_second
  match guest.status {
    :expected =>
      not is_here and identical(guest.flight, was.flight) and identical(guest.aborts, was.aborts)
    :flying => is_here and not is_tired and not guest.flight.has_landed()
    :housed(_) => is_here and guest.flight.has_landed() and guest.settled_at == tick
    :diverted(:tired) => is_tired and not guest.flight.has_landed() and guest.settled_at == tick
    :diverted(:no_room) => is_here and is_stable_full and guest.settled_at == tick
    :diverted(:sent_on) => false
  }
}

// The mark says where a guest is now, and it starts to age and to drift from now.
spec fn is_true_mark(mark: Mark, sky: Sky, guests: [Guest]) -> Bool {
  mark.tick == sky.tick
    and identical(mark.drift, sky.drift)
    and 0 <= mark.guest < guests.size
    and guests[mark.guest].status != :expected
    and mark.kind == guests[mark.guest].booking.kind
    and identical(mark.place, guests[mark.guest].flight.place)
}

spec fn is_from_a_flight(mark: Mark, guests: [Guest]) -> Bool {
  0 <= mark.guest < guests.size
    and mark.kind == guests[mark.guest].booking.kind
    and guests[mark.guest].status != :expected
    and (guests[mark.guest].is_flying() or mark.tick <= guests[mark.guest].settled_at)
}

// Nobody is ever shaken by air that no one stirred. Wherever a guest is, any wake that it feels is
// blamed on another who has been aloft in the last 22 seconds, and whose wings could have made it.
pub proof fn no_wake_without_a_flight(evening: Evening, id: Int, guest: Guest) {
  spec air = air_around(evening.sky, id, guest)
  claim if air.wake != 0 {
    air.stirred_by is some(other) and other != id and could_stir(evening, other, air.wake)
  }
}

spec fn could_stir(evening: Evening, id: Int, strength: Int) -> Bool {
  guest = evening.guests.get(id) else return false
  is_just_gone = guest.is_settled() and evening.sky.tick - guest.settled_at < 22 * ticks.per_second
  (guest.is_flying() or is_just_gone) and strength <= wake.fresh_strength(guest.booking.kind)
}

spec fn air_around(sky: Sky, id: Int, guest: Guest) -> Air {
  air_at(sky.swirls(), sky.wind(), id, guest.flight.place, guest.flight.heading)
}
