// Whom a path or an order hurts, which is found by comparing two forecasts.
import ./forecast { Outlook }
import ./reviews { Stars, stars_from }

// The stars that each guest will land with, or none if no landing is foreseen for it. Guests are
// in the order that they arrive.
pub type Prospects = List<Stars?>

pub type Loss = landing | star

// `others` counts all the rest who are hurt, in either way.
pub data Harm { victim: Int, loss: Loss, others: Int }

pub fn prospects_in(outlooks: [Outlook], guest_count: Size) -> Prospects {
  var prospects: Prospects = List.filled(guest_count, none)
  for outlook in outlooks {
    if outlook.ending == :lands { prospects[outlook.id] = stars_from(outlook.guest) }
  }

  prospects
}

// What a change to `mover` does to everyone else.
pub fn harm_between(before: [Stars?], after: [Stars?], mover: Int) -> Harm? {
  require before.size == after.size

  var first: (Int, Loss)? = none, hurt = 0
  for id in 0..before.size {
    if id == mover { continue }
    loss = loss_between(before[id], after[id]) else continue
    hurt += 1
    if first is none or (loss == :landing and first?.1 == :star) { first = (id, loss) }
  }

  (victim, worst) = try first
  Harm { victim, loss: worst, others: hurt - 1 }
}

fn loss_between(before: Stars?, after: Stars?) -> Loss? {
  had = try before
  left = after else return :landing
  if left < had { :star } else { none }
}
