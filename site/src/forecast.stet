// What will happen if every route stays as it is. The rules have no chance in them, so a copy of
// the evening is simply played ahead, and the forecast can't disagree with what follows.
import ./evening { Evening }
import ./guest { Abort, Diversion, Guest }
import ./wake { Place, Swirl, air_at }

const ticks_between_samples = 4
const ticks_between_columns = 8

// The top layer is just above High.
const layer_count = 13
pub const height_between_layers = 12.5

// `layers` has the wake at each height above this spot, from the ground up, or else is empty.
pub data Sample { tick: Int, place: Place, wake: Int, layers: List<Int> = [] }

pub type Ending = lands | aborts(Abort) | diverts(Diversion) | circles

pub data Outlook {
  id: Int,
  track: List<Sample>,
  ending: Ending,
  ends_at: Int,

  // The guest as it will be when the route ends, and the wake that will have ended it, if one does.
  guest: Guest,
  spoiling_wake: List<Swirl>,
}

pub fn Outlook.is_too_high(self) -> Bool { @guest.flight.route.finish == :too_high }

// Has an outlook for each guest who has a route, in the order that the routes will end. Layers
// are costly, so only the guest who's `in_focus` gets them.
pub fn forecast(take future: Evening, in_focus: Int? = none) -> List<Outlook> {
  var tracks = Map<Int, List<Sample>>()
  for id, guest in future.guests {
    if guest.has_route() { tracks[id] = [sample_of(future, id)] }
  }

  var outlooks = List<Outlook>()
  while not tracks.is_empty() {
    future.step()
    for id in tracks.keys() {
      ending = ending_of(future.guests[id], future.sky.tick)
      if ending is not none or future.sky.tick % ticks_between_samples == 0 {
        var sample = sample_of(future, id)
        if id == in_focus and sample.tick % ticks_between_columns == 0 {
          sample.layers = layers_at(future, id)
        }

        tracks.get_or_insert(id, []).push(sample)
      }

      if ending is some(reached) and tracks.swap_remove(id) is some(track) {
        outlooks.push(Outlook {
          id,
          track,
          ending: reached,
          ends_at: future.sky.tick,
          guest: future.guests[id],
          spoiling_wake: wake_behind(reached, future),
        })
      }
    }
  }

  outlooks
}

fn sample_of(evening: Evening, id: Int) -> Sample {
  guest = evening.guests[id]
  Sample { tick: evening.sky.tick, place: guest.flight.place, wake: guest.air.wake }
}

fn layers_at(evening: Evening, id: Int) -> List<Int> {
  swirls = evening.sky.swirls()
  flight = evening.guests[id].flight
  List.filled_by(layer_count, layer => {
    place = Place { ..flight.place, height: F64(layer) * height_between_layers }
    air_at(swirls, evening.sky.wind(), id, place, flight.heading).wake
  })
}

fn wake_behind(ending: Ending, evening: Evening) -> List<Swirl> {
  if ending is :aborts(abort) and abort.hazard == :wake {
    return evening.sky.swirls().filter(swirl => swirl.guest == abort.air.stirred_by)
  }

  []
}

fn ending_of(guest: Guest, tick: Int) -> Ending? {
  if guest.is_housed() { return :lands }
  if guest.aborts.last() is some(abort) and abort.tick == tick { return :aborts(abort) }
  if guest.status is :diverted(why) { return :diverts(why) }
  if guest.has_route() { none } else { :circles }
}
