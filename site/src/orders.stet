// What a mount can be told, apart from where to go.

pub table Level | label: Str | sign: Str | height: F64 {
  low           | "Low"      | "▼"       | 60.0
  middle        | "Middle"   | ""        | 100.0
  high          | "High"     | "▲"       | 140.0
}

// `speed` is a share of the kind's own, and `effort` is the strength that a tick uses up.
pub table Pace | label: Str | sign: Str | speed: F64 | effort: Int {
  slow         | "Slow"     | "«"       | 0.75       | 1
  steady       | "Steady"   | ""        | 1.0        | 1
  swift        | "Swift"    | "»"       | 1.25       | 2
}

// A mount arrives with these, and keeps each until it's given another.
pub data Orders { level: Level = :middle, pace: Pace = :steady }

pub type Order = level(Level) | pace(Pace)

pub fn Orders.after(self, order: Order) -> Orders {
  match order {
    :level(level) => Orders { ..self, level }
    :pace(pace) => Orders { ..self, pace }
  }
}

pub fn Orders.has(self, order: Order) -> Bool { @after(order) == self }
