import ./evening { Evening }
import ./field
import ./forecast { forecast }
import ./guest { Guest }
import ./helpers {
  booking, bring_in, brought_in, calm, played_out, route_through, run_to, with_order,
}
import ./kinds { Kind }
import ./nights { season }
import ./orders { Level, Order, Pace }
import ./vector { Vector }
import ./verdicts { warning_of }
import ./wind { Weather }

fn prospects_of(evening: Evening) -> Prospects {
  prospects_in(forecast(evening), evening.guests.size)
}

fn warning_between(before: Evening, after: Evening, mover: Int) -> Text? {
  warning_of(try harm_between(prospects_of(before), prospects_of(after), mover), after.guests)
}

// It's second 1, and the guest from the east has just been drawn straight in.
fn head_on(name: Str, from_east: Kind, from_west: Kind, stalls: Size = 2) -> Evening {
  var evening =
    Evening([booking(from_east, 0, 90.0, name: name), booking(from_west, 0, 270.0)], calm, stalls)
  run_to(edit evening, 1)
  brought_in(evening, 0)
}

test "a dragon's path spoils Puddle's landing, though the dragon itself lands" {
  before = head_on("Puddle", :goose, :dragon)
  after = brought_in(before, 1)
  expect warning_between(before, after, 1) == "Spoils Puddle's landing"
  [puddle, dragon] = played_out(after).guests else panic("there are two")
  expect dragon.is_housed()
  expect puddle.aborts.map(abort => (abort.tick, abort.air.wake)) == [(248, 20)]
}

test "a Slow dragon hurts nobody, until it's ordered back to Steady" {
  before = with_order(head_on("Puddle", :goose, :dragon), 1, :pace(:slow))
  after = brought_in(before, 1)
  expect warning_between(before, after, 1) is none
  expect played_out(after).guests.map(guest => (guest.settled_at, stars_from(guest)))
    == [(260, 5), (291, 5)]
  expect warning_between(after, with_order(after, 1, :pace(:steady)), 1)
    == "Spoils Puddle's landing"
}

test "a horse's path costs Old Cinder a star" {
  before = head_on("Old Cinder", :dragon, :horse)
  after = brought_in(before, 1)
  expect warning_between(before, after, 1) == "Costs Old Cinder a star"
  guests = played_out(after).guests
  expect guests.map(stars_from) == [4, 5] and guests[0].roughest.wake == 39
}

test "taking the last stall spoils a landing too" {
  before = with_order(head_on("Puddle", :goose, :goose, stalls: 1), 1, :pace(:swift))
  after = brought_in(before, 1)
  expect warning_between(before, after, 1) == "Spoils Puddle's landing"
  expect played_out(after).guests[0].status == :diverted(:no_room)
}

// Each digit is the stars that a guest will land with, and a dash is no landing. Ann is the mover.
test "a warning names the first who's spoiled, or else the first to lose a star, and counts the rest" {
  (before, after, words): (Text, Text, Text?) = each(
    ("5555", "5555", none),
    ("5555", "-555", none),
    ("5-34", "3-55", none),
    ("5---", "5523", none),
    ("5555", "5552", "Costs Di a star"),
    ("5555", "4544", "Costs Cy a star (+1 more)"),
    ("5525", "55-5", "Spoils Cy's landing"),
    ("5555", "54--", "Spoils Cy's landing (+2 more)"),
    ("5-55", "5-4-", "Spoils Di's landing (+1 more)"),
  )
  guests = ["Ann", "Bo", "Cy", "Di"].map(name => Guest(booking(:goose, 0, 0.0, name: name)))
  harm = harm_between(prospects_from(before), prospects_from(after), 0)
  expect harm.map(it => warning_of(it, guests)) == words
}

fn prospects_from(digits: Str) -> Prospects {
  digits.bytes.map(digit => Stars.of(Int(digit) - Int('0')))
}

test "every evening lists its guests in the order that they arrive" {
  for night in season {
    seconds = night.arrivals.map(arrival => arrival.0)
    expect seconds == seconds.sorted()
  }
}

type Plan { kind: Kind, bearing: u8, level: Level, pace: Pace }
type Change = path(by: (i8, i8)) | order(Order)

// Nothing here is forecast but the warning. Both evenings are played out, and their ends compared.
test "every warning comes true, and nobody is hurt without one" (
  first: Plan,
  second: Plan,
  third: Plan,
  mover: u8,
  change: Change,
  wind: u8,
) {
  plans = [first, second, third]
  weather = Weather { from: F64(wind) * 7.0, knots: F64(wind % 5) }
  bookings = plans.map(plan => booking(plan.kind, 0, F64(plan.bearing) * 47.0))
  var before = Evening(bookings, weather, 2 + Int(wind) % 2)
  run_to(edit before, 1)
  for id, plan in plans {
    before.order(id, :level(plan.level))
    before.order(id, :pace(plan.pace))
    bring_in(edit before, id)
  }

  moved = Int(mover) % 3
  var after = copy before
  match change {
    :order(order) => after.order(moved, order)
    :path((x, y)) => {
      corner = field.meadow + Vector { x: F64(x), y: F64(y) } * 2.0
      after.assign(moved, route_through(after, moved, [corner, field.meadow]))
    }
  }

  (was, now) = (played_out(before).guests, played_out(after).guests)
  landers = [0, 1, 2].filter(id => id != moved and was[id].is_housed())
  spoiled = landers.filter(id => not now[id].is_housed())
  poorer = landers.filter(
    id => now[id].is_housed() and (stars_from(now[id]) else 0) < (stars_from(was[id]) else 0)
  )
  hurt = spoiled + poorer
  harm = harm_between(prospects_of(before), prospects_of(after), moved)
  expect harm?.victim == hurt.first()
  if harm is some(found) {
    expect (found.loss == :star) == spoiled.is_empty() and found.others == hurt.size - 1
  }
}
