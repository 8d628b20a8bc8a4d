// A slow, plain model of the air, which shares no code with wake.stet or wind.stet.
import math { tau }
import ./evening { Evening }
import ./field
import ./helpers { booking, route_through }
import ./kinds { Kind }
import ./orders { Level, Pace }
import ./vector { Vector }
import ./wind { Weather }

// Each puff of stirred air is moved by itself, a tick at a time.
data Puff { guest: Int, kind: Kind, x: F64, y: F64, height: F64, age: Int = 0 }

// A fresh puff's strength, its radius, and the ticks that it lasts.
table puff_of(kind: Kind) -> (Int, F64, Int) {
  :goose  => (10, 12.0, 80)
  :horse  => (45, 20.0, 240)
  :dragon => (100, 30.0, 440)
}

// The way that the wind blows, in knots east and south.
fn blowing(weather: Weather, tick: Int) -> (F64, F64) {
  from = (weather.from + weather.veer * F64(tick) / 1200.0).to_radians()
  knots = weather.knots + weather.gust * (tau * F64(tick) / 460.0).sin()
  (-knots * from.sin(), knots * from.cos())
}

fn shaking(puff: Puff, at: Vector, height: F64) -> F64 {
  (fresh, radius, life) = puff_of(puff.kind)
  strength = fresh * max(life - puff.age, 0) / life
  across = (at.x - puff.x).hypot(at.y - puff.y) / (radius + 0.075 * F64(puff.age))
  F64(strength) * max(1.0 - across.powi(2) - ((height - puff.height) / 45.0).powi(2), 0.0)
}

fn is_rounded_from(reading: Int, exact: F64) -> Bool { (F64(reading) - exact).abs() < 0.500001 }

// Plays an evening out, giving each guest its orders and bringing it straight in once, and compares
// every reading with the model's. Returns the roughest wake that anyone felt.
fn compare_with_model(take evening: Evening, weather: Weather, orders: [(Level, Pace)]) -> Int {
  var puffs = List<Puff>(), roughest = 0
  while not evening.is_over() {
    (east, south) = blowing(weather, evening.sky.tick)
    for edit puff in puffs {
      puff.x += east * 0.035
      puff.y += south * 0.035
      puff.height = max(puff.height - 0.175, 0.0)
      puff.age += 1
    }

    puffs.retain(puff => puff.age < 500)
    were_settled = evening.guests.map(guest => guest.is_settled())
    evening.step()
    tick = evening.sky.tick
    aloft = List
      .filled_by(evening.guests.size, id => id)
      .filter(id => not were_settled[id] and tick >= evening.guests[id].booking.due)
    for id in aloft {
      place = evening.guests[id].flight.place
      kind = evening.guests[id].booking.kind
      if tick % 5 == 0 {
        puffs.push(Puff {
          guest: id,
          kind,
          x: place.position.x,
          y: place.position.y,
          height: place.height,
        })
      }
    }

    (now_east, now_south) = blowing(weather, tick)
    for id in aloft {
      guest = evening.guests[id]
      (place, heading) = (guest.flight.place, guest.flight.heading)
      var wake = 0.0
      for puff in puffs {
        if puff.guest != id {
          wake = max(wake, shaking(puff, place.position, place.height))
        }
      }

      expect is_rounded_from(guest.air.wake, wake)
      expect is_rounded_from(
        guest.air.crosswind,
        (now_east * heading.y - now_south * heading.x).abs(),
      )
      roughest = max(roughest, guest.air.wake)
      if tick == guest.booking.due + 20 {
        evening.order(id, :level(orders[id].0))
        evening.order(id, :pace(orders[id].1))
        evening.assign(id, route_through(evening, id, [field.meadow]))
      }
    }
  }

  roughest
}

// The guests come close together and from much the same side, so that their wakes meet.
type Gap = Int where 0 <= it <= 12
type Arrival { kind: Kind, gap: Gap, off_line: Gap, level: Level, pace: Pace }

test "every reading agrees with a plain model" (
  first: Arrival,
  second: Arrival,
  third: Arrival,
  start: u8,
  wind: u8,
  bearing: u8,
) {
  weather = Weather {
    from: F64(wind) * 7.0,
    veer: F64(bearing) - 128.0,
    knots: F64(wind % 16),
    gust: F64(start % 5),
  }

  var due = Int(start)
  bookings = [first, second, third].map(arrival => {
    due += arrival.gap
    booking(arrival.kind, due, F64(bearing) * 1.4 + F64(arrival.off_line))
  })

  orders = [first, second, third].map(arrival => (arrival.level, arrival.pace))
  _ = compare_with_model(Evening(bookings, weather, 3), weather, orders)
}

test "the model agrees in rough air too, five minutes into an evening" {
  weather = Weather { from: 260.0, veer: 3.0, knots: 6.0, gust: 2.0 }
  bookings = [
    booking(:dragon, 300, 270.0), booking(:horse, 303, 272.0), booking(:goose, 309, 268.0),
  ]
  orders = List.filled(3, (Level.middle, Pace.steady))
  expect compare_with_model(Evening(bookings, weather, 3), weather, orders) > 35
}
