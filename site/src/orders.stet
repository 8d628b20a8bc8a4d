// What a mount can be told, apart from where to go.

pub table Level | label: Str | height: F64 {
  low           | "Low"      | 60.0
  middle        | "Middle"   | 100.0
  high          | "High"     | 140.0
}

// A mount arrives with these, and keeps each until it's given another.
pub data Orders { level: Level = :middle }

pub type Order = level(Level)

pub fn Orders.after(self, order: Order) -> Orders {
  match order {
    :level(level) => Orders { ..self, level }
  }
}
