// The evenings that can be played.
import ./evening { Evening }
import ./guest { Booking }
import ./kinds { Kind }
import ./ticks
import ./wind { Weather }

pub data Night {
  // A best rating is saved under this.
  key id: Text,
  title: Text,
  blurb: Text,
  weather: Weather,
  stalls: Size,
  arrivals: List<Arrival>,
}

// The second that a mount appears, its kind, and the bearing that it comes from.
pub type Arrival = (Size, Kind, Int)

const goose_names: List<Text> = [
  "Puddle", "Dame Greylag", "Quill", "Mrs Brent", "Pinkfoot", "Barnacle", "Honker", "Aunt Eider",
]

const horse_names: List<Text> = [
  "Thistledown", "Comet", "Bramble", "Silverheel", "Juniper", "Zephyr", "Marigold", "Sixpence",
]

const dragon_names: List<Text> = [
  "Old Cinder", "Ember", "Smoulder", "Brimstone", "Kettle", "Damson", "Tinder", "Great Agnes",
]

fn name_of(kind: Kind, number: Int) -> Text {
  names = match kind {
    :goose => goose_names
    :horse => horse_names
    :dragon => dragon_names
  }

  names[number % names.size]
}

pub fn Night.begin(self) -> Evening {
  var bookings = List<Booking>()
  for (second, kind, bearing) in @arrivals {
    name = name_of(kind, bookings.count(booking => booking.kind == kind))
    bookings.push(Booking { name, kind, due: second * ticks.per_second, bearing: F64(bearing) })
  }

  Evening(bookings, @weather, @stalls)
}

pub fn night_after(night: Night) -> Night? {
  season.get((try season.find_where(other => other.id == night.id)) + 1)
}

pub const season: List<Night> = [
  Night {
    id: "lanterns",
    title: "First Lanterns",
    blurb: "Three guests and a steady breeze.",
    weather: Weather { from: 270.0, knots: 8.0 },
    stalls: 3,
    arrivals: [(0, :horse, 50), (13, :dragon, 130), (20, :goose, 100)],
  },
  Night {
    id: "post",
    title: "The Goose Post",
    blurb: "Small wings, and a stiff wind to line up with.",
    weather: Weather { from: 20.0, veer: 15.0, knots: 11.0, gust: 1.0 },
    stalls: 6,
    arrivals: [
      (0, :goose, 280), (3, :goose, 300), (9, :horse, 110), (15, :dragon, 240), (18, :goose, 90),
      (25, :horse, 320),
    ],
  },
  Night {
    id: "moot",
    title: "Dragon Moot",
    blurb: "Hardly a breath to clear the wakes away.",
    weather: Weather { from: 140.0, veer: -20.0, knots: 4.0, gust: 1.0 },
    stalls: 9,
    arrivals: [
      (0, :dragon, 300), (4, :goose, 70), (9, :dragon, 190), (14, :horse, 20), (22, :dragon, 100),
      (26, :goose, 240), (33, :horse, 150), (39, :dragon, 340), (44, :goose, 200),
    ],
  },
  Night {
    id: "gale",
    title: "The Turning Gale",
    blurb: "Gusts, and a wind that won't stay put.",
    weather: Weather { from: 200.0, veer: 90.0, knots: 15.0, gust: 4.0 },
    stalls: 11,
    arrivals: [
      (0, :horse, 100), (3, :goose, 310), (8, :dragon, 40), (12, :horse, 250), (17, :goose, 160),
      (22, :dragon, 290), (26, :horse, 10), (31, :goose, 70), (36, :dragon, 200), (39, :horse, 130),
      (44, :goose, 340),
    ],
  },
  Night {
    id: "fair",
    title: "Midsummer Fair",
    blurb: "Everyone at once, and not enough stalls.",
    weather: Weather { from: 70.0, veer: -45.0, knots: 10.0, gust: 3.0 },
    stalls: 14,
    arrivals: [
      (0, :dragon, 200), (2, :goose, 320), (5, :horse, 60), (8, :goose, 150), (11, :dragon, 350),
      (14, :horse, 260), (18, :goose, 100), (21, :horse, 180), (25, :dragon, 80), (27, :goose, 290),
      (31, :horse, 20), (35, :dragon, 240), (38, :goose, 130), (42, :horse, 310), (46, :goose, 40),
      (50, :dragon, 160),
    ],
  },
]

test "no two guests of an evening share a name" {
  for night in season {
    expect Set.of(night.begin().guests.map(guest => guest.booking.name)).size == night.arrivals.size
  }
}
