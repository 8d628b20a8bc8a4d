// The shape of a guest's ribbon: the path that it really flew, seen from the south and above.
import ./evening { Evening }
import ./field { meadow }
import ./guest { Guest }
import ./kinds { Kind }
import ./vector { Vector }
import ./wake { Place }

// Where the meadow is on the paper, and how much the map is shrunk across and foreshortened.
const center = Vector { x: 480.0, y: 476.0 }
const shrink = Vector { x: 0.86, y: 0.66 }
const rise_per_height = 0.75

const pieces_per_mark = 3
const radians_per_piece = 0.035

// A cut across a ribbon. `facing` goes from 1, with its face to us, to -1, with its back.
pub data Rib { middle: Vector, ground: Vector, half: Vector, facing: F64 }

pub fn on_paper(place: Place) -> Vector {
  offset = place.position - meadow
  center
    + Vector { x: offset.x * shrink.x, y: offset.y * shrink.y - place.height * rise_per_height }
}

pub fn on_ground(position: Vector) -> Vector { on_paper(Place { position, height: 0.0 }) }

// Everywhere that a guest left a mark, and then where its flight ended.
pub fn path_flown(evening: Evening, id: Int) -> List<Place> {
  marks = evening.sky.marks.filter(mark => mark.guest == id)
  marks.map(mark => mark.place) + [evening.guests[id].flight.place]
}

// A knot marks an abort, and a loose end marks where a guest was diverted.
pub type Token = knot | loose_end
pub data Mishap { token: Token, spot: Vector }

pub const token_radius = 8.0

pub fn mishaps_of(guest: Guest) -> List<Mishap> {
  var mishaps = guest.aborts.map(abort => Mishap { token: :knot, spot: on_paper(abort.place) })
  if guest.status is :diverted(_) {
    mishaps.push(Mishap { token: :loose_end, spot: on_paper(guest.flight.place) })
  }

  mishaps
}

table half_width(kind: Kind) -> F64 {
  :goose  => 4.0
  :horse  => 6.0
  :dragon => 9.0
}

// A ribbon twists slowly as it goes, and narrows as it comes down.
pub fn ribs_along(path: [Place], kind: Kind) -> List<Rib> {
  places = subdivided(path)
  List.filled_by(places.size, i => {
    behind = on_paper(places[max(i - 4, 0)])
    ahead = on_paper(places[min(i + 4, places.size - 1)])
    facing = (F64(i) * radians_per_piece).cos()
    taper = 0.3 + 0.7 * min(places[i].height / 60.0, 1.0)
    half = (ahead - behind).to_right().with_length(half_width(kind) * taper * facing)
    Rib { middle: on_paper(places[i]), ground: on_ground(places[i].position), half, facing }
  })
}

fn subdivided(path: [Place]) -> List<Place> {
  var places = path[..min(path.size, 1)].list()
  for i in 1..path.size {
    for piece in 1..=pieces_per_mark {
      share = F64(piece) / F64(pieces_per_mark)
      places.push(Place {
        position: path[i - 1].position.blend(path[i].position, share),
        height: path[i - 1].height + (path[i].height - path[i - 1].height) * share,
      })
    }
  }

  places
}
