// Who gets a stall.
import ./guest { Guest }

// Each stall holds one animal, each housed animal has a real stall, and nobody has been turned
// away for lack of room while a stall is empty.
pub spec fn is_in_order(guests: [Guest], taken: Int, stall_count: Int) -> Bool {
  taken <= stall_count
    and taken == guests.count(guest => guest.is_housed())
    and (every guest in guests {
      if guest.status is :housed(stall) { 0 <= stall < taken }
    })
    and (every guest in guests {
      if guest.status is :diverted(:no_room) { taken == stall_count }
    })
    and (every i in 0..guests.size {
      every j in 0..guests.size {
        if i != j and guests[i].is_housed() { guests[i].status != guests[j].status }
      }
    })
}

// Houses those who have landed, and diverts those who can't stay.
pub fn settle_all(edit guests: List<Guest>, edit stalls_taken: Size, stall_count: Size, tick: Int) {
  proved require is_in_order(guests, stalls_taken, stall_count)
  claim is_in_order(guests, stalls_taken, stall_count)
  claim guests.size == old guests.size
  claim every id, was in old guests { guests[id].is_outcome_of(was, tick) }
  claim every id, was in old guests {
    if was.is_flying() and old stalls_taken == stall_count {
      guests[id].status == :diverted(:no_room)
    }
  }

  for edit guest in guests {
    // The stable is in order after each guest, so two who land together can't share a stall.
    invariant is_in_order(guests, stalls_taken, stall_count)

    if not guest.is_flying() { continue }
    free_stall: Int? = if stalls_taken < stall_count { stalls_taken } else { none }
    guest.settle(free_stall, tick)
    if guest.is_housed() { stalls_taken += 1 }
  }
}
