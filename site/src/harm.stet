// Whom a path or an order hurts, which is found by comparing two forecasts.
import ./forecast { Outlook }
import ./reviews { Stars, stars_from }

// The stars that each guest will land with, or none if no landing is foreseen for it. Guests are
// in the order that they arrive.
pub type Prospects = List<Stars?>

pub type Loss = landing | star

// `others` counts all the rest who are hurt, in either way.
pub data Harm { victim: Int, loss: Loss, others: Int }

pub fn prospects_in(outlooks: [Outlook], guest_count: Size) -> Prospects {
  var prospects: Prospects = List.filled(guest_count, none)
  for outlook in outlooks {
    if outlook.ending == :lands { prospects[outlook.id] = stars_from(outlook.guest) }
  }

  prospects
}

// What a change to `mover` does to everyone else.
pub fn harm_between(before: [Stars?], after: [Stars?], mover: Int) -> Harm? {
  require before.size == after.size
  spec ids = range_list(0, before.size)

  // There's a warning just when someone else is hurt, and it counts them all.
  claim (result is none) == every id in 0..before.size { not is_hurt(before, after, mover, id) }
  claim if result is some(harm) {
    harm.others + 1 == ids.count(id => is_hurt(before, after, mover, id))
  }

  // It names the first who's spoiled, or if there's none, the first who loses a star.
  claim if result is some(harm) {
    0 <= harm.victim < before.size
      and is_hurt(before, after, mover, harm.victim)
      and match harm.loss {
        :landing => after[harm.victim] is none
          and every id in 0..harm.victim { not is_spoiled(before, after, mover, id) }
        :star => (every id in 0..before.size { not is_spoiled(before, after, mover, id) })
          and every id in 0..harm.victim { not is_hurt(before, after, mover, id) }
      }
  }

  var first: (Int, Loss)? = none, hurt = 0
  for id in 0..before.size {
    if id == mover { continue }
    loss = loss_between(before[id], after[id]) else continue
    hurt += 1
    if first is none or (loss == :landing and first?.1 == :star) { first = (id, loss) }
  }

  (victim, worst) = try first
  Harm { victim, loss: worst, others: hurt - 1 }
}

fn loss_between(before: Stars?, after: Stars?) -> Loss? {
  had = try before
  left = after else return :landing
  if left < had { :star } else { none }
}

spec fn is_spoiled(before: [Stars?], after: [Stars?], mover: Int, id: Int) -> Bool {
  id != mover and before[id] is not none and after[id] is none
}

spec fn is_hurt(before: [Stars?], after: [Stars?], mover: Int, id: Int) -> Bool {
  id != mover and (after[id] else 0) < (before[id] else 0)
}
