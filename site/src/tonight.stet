// An evening that's made from the date, so that it's new each day and the same for everyone.
import random
import time { Date }
import ./kinds { Kind }
import ./nights { Arrival, Night }
import ./wind { Weather }

pub fn night_of(date: Date) -> Night {
  var rng = random.new(date.year * 10_000 + date.month * 100 + date.day)
  var kinds = Kind.all.flat_map(kind => List.filled(4, kind))
  rng.shuffle(edit kinds)

  var arrivals = List<Arrival>(), second = 0, bearing = rng.below(360)
  for kind in kinds {
    arrivals.push((second, kind, bearing))
    second += 3 + rng.below(5)

    // Nobody appears on top of the guest before.
    bearing = (bearing + 50 + rng.below(260)) % 360
  }

  weather = Weather {
    from: rng.float() * 360.0,
    veer: (rng.float() - 0.5) * 120.0,
    knots: 6.0 + rng.float() * 8.0,
    gust: rng.float() * 3.0,
  }

  Night {
    id: "{date}",
    title: "The Sky of {date}",
    blurb: "New each day, and the same for everyone.",
    weather,
    stalls: kinds.size,
    arrivals,
  }
}

test "each day has its own evening, with a stall for each of its twelve guests" {
  day = Date.parse("2027-01-08") else panic("that's a date")
  next = day.plus_days(each(1..40)) else panic("that's a date")
  expect night_of(next).arrivals != night_of(day).arrivals
  expect night_of(next).arrivals.size == 12 and night_of(next).stalls == 12
}
