// What each guest writes in the visitors' book.
import ./guest { Guest }
import ./kinds { Air, is_over_half }
import ./ticks

pub type Stars = Int where 1 <= it <= 5

// Each of these costs a housed guest's review one star.
pub type Complaint = went_round | bumpy | sideways | weary

pub fn complaints_of(guest: Guest) -> List<Complaint> {
  Complaint.all.filter(complaint => has_complaint(guest, complaint))
}

fn has_complaint(guest: Guest, complaint: Complaint) -> Bool {
  kind = guest.booking.kind
  match complaint {
    :went_round => not guest.aborts.is_empty()
    :bumpy => is_shaken(guest)
    :sideways => is_over_half(guest.air.crosswind, kind.crosswind_limit)
    :weary => guest.settled_at - guest.booking.due > kind.stamina_ticks() / 2
  }
}

pub fn is_shaken(guest: Guest) -> Bool {
  is_over_half(guest.roughest.wake, guest.booking.kind.wake_limit)
}

// A full stable is nobody's fault, so a guest who finds one leaves no rating.
pub fn stars_from(guest: Guest) -> Stars? {
  claim (result is none) == (not guest.is_settled() or guest.status == :diverted(:no_room))

  // Housing a guest never rates worse than losing it.
  claim if result is some(stars) {
    if guest.is_housed() { stars >= 2 } else { stars <= 2 }
  }

  // Nobody gives five stars who remembers a wake over half their limit.
  claim if 2 * guest.roughest.wake > guest.booking.kind.wake_limit { result != 5 }

  match guest.status {
    :housed(_) => Stars.of(max(5 - complaints_of(guest).size, 2))
    :diverted(:sent_on) => 2
    :diverted(:tired) => 1
    :diverted(:no_room) | :expected | :flying => none
  }
}

// The mean of the stars that were given, in tenths, rounded down so that only a perfect evening
// rates 5.0.
pub fn rating_of(guests: [Guest]) -> Int? {
  given = guests.filter_map(stars_from)
  if given.is_empty() { return none }
  given.sum(stars => stars * 10) / given.size
}

pub fn rating_text(tenths: Int) -> Text { "{tenths / 10}.{tenths % 10}" }

pub fn star_row(stars: Stars) -> Text { "★".repeat(stars) + "☆".repeat(5 - stars) }

const praise: List<Text> = [
  "Like settling onto a feather bed.",
  "I didn't spill a drop of my tea.",
  "Slept through the landing. There's no higher praise.",
  "The sweetest approach this side of the mountains.",
  "Not a ruffle. We've booked again for the spring.",
  "Down like thistle fluff, and the soup still hot.",
  "I'd heard good things about this meadow. All true.",
]

const laments: List<Text> = [
  "Flew round until our wings gave out, and slept in a hedge.",
  "A charming inn, from above. We had ages to admire it.",
  "I could smell the pies on every lap. Never again.",
  "Spent the night in a haystack, thinking hard things.",
  "Is it an inn, or only a painting of one?",
]

const mishaps: List<Text> = ["Bit my tongue", "Lost my hat", "Broke all the eggs", "Dropped a boot"]

pub fn review_by(guests: [Guest], id: Int) -> Text {
  guest = guests[id]
  match guest.status {
    :diverted(:tired) => laments[id % laments.size]
    :diverted(:sent_on) => "Waved on to the next inn. At least they told us."
    :diverted(:no_room) => "Every stall taken. It must be good, so we'll come earlier next time."
    else => {
      grumbles = complaints_of(guest).map(complaint => grumble(guests, id, complaint))
      if grumbles.is_empty() { praise[id % praise.size] } else { grumbles.join(" ") }
    }
  }
}

// The name of the guest whose wake this air is.
pub fn stirrer(air: Air, guests: [Guest]) -> Text {
  air.stirred_by.map(id => guests[id].booking.name) else "someone"
}

fn grumble(guests: [Guest], id: Int, complaint: Complaint) -> Text {
  guest = guests[id]
  match complaint {
    :went_round => {
      times = if guest.aborts.size == 1 { "once" } else { "{guest.aborts.size} times" }
      "We had to go round {times}."
    }
    :bumpy => "{mishaps[id % mishaps.size]} in {stirrer(guest.roughest, guests)}'s wake."
    :sideways => "Came in sideways, with {guest.air.crosswind} knots across us."
    :weary => {
      seconds = ticks.whole_seconds(guest.settled_at - guest.booking.due)
      "Kept aloft for {seconds} seconds, and supper was cold."
    }
  }
}
