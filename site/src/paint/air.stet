// The things that make the air visible: wakes, streaks of wind, and the windsock.
import browser
import ../field
import ../orders { Level }
import ../vector { Vector, toward }
import ../wake { Swirl }
import ./brushes { Pen, disc, faded, fill, line, placed }
import ./scene { Scene }

const windsock = Vector { x: 626.0, y: 340.0 }
const ticks_between_curls = 15

const curl_outline =
  "M0 0 A1 1 0 0 1 2 0 A2.2 2.2 0 0 1 -2.4 0 A3.5 3.5 0 0 1 4.6 0 A5 5 0 0 1 -1 5"

pub fn paint_wakes(pen: Pen, scene: Scene) {
  swirls = scene.evening.sky.swirls()
  for swirl in swirls {
    faded(pen, 0.003 + 0.0075 * F64(swirl.strength).sqrt(), () => {
      disc(pen, swirl.place.position, swirl.radius * 0.92, tint_of(swirl))
    })
  }

  curl = Path2D(curl_outline)
  for swirl in swirls {
    if has_curls(swirl) { paint_curls(pen, scene, swirl, curl) }
  }
}

pub fn has_curls(swirl: Swirl) -> Bool { swirl.born % ticks_between_curls == 0 }

// A wake is gold above Middle and white at it, and turns blue as it sinks.
fn tint_of(swirl: Swirl) -> Text {
  if swirl.place.height > Level.middle.height { return "rgb(255 190 70)" }
  high = swirl.place.height / Level.middle.height
  "rgb({(110.0 + 140.0 * high).round()} {(190.0 + 60.0 * high).round()} 255)"
}

// Each wing sheds a curl, and the two spin in opposite directions.
fn paint_curls(pen: Pen, scene: Scene, swirl: Swirl, curl: Path2D) {
  age = scene.seconds_since(swirl.born)
  size = swirl.radius / 17.0
  pen.stroke_style = tint_of(swirl)
  pen.line_width = 1.3 / size
  faded(pen, min(age * 2.0, 1.0) * 0.065 * F64(swirl.strength).sqrt(), () => {
    for side in [-1.0, 1.0] {
      spot = swirl.place.position + swirl.heading.to_right() * (side * swirl.radius * 0.55)
      spin = F64(swirl.born) + side * 9.0 * (age + 1.0).sqrt()
      placed(pen, spot, spin, size, () => {
        pen.scale(1.0, -side)
        pen.stroke(curl)
      })
    }
  })
}

// Each streak rides on the air's drift, sped up, and wraps round the map.
pub fn paint_wind(pen: Pen, scene: Scene) {
  velocity = scene.evening.sky.wind().velocity()
  drift = (scene.evening.sky.drift + scene.evening.sky.drift_in_a_tick() * scene.lead) * 6.0
  for number in 0..46 {
    seed = F64(number)
    head = Vector {
      x: (seed * 0.7549 * field.width + drift.x).floor_mod(field.width),
      y: (seed * 0.5698 * field.height + drift.y).floor_mod(field.height),
    }

    faded(pen, 0.3 * (scene.seconds() * 0.9 + seed * 2.4).sin(), () => {
      line(pen, [head - velocity * 2.6, head], "#dfe9ff", 1.1 * scene.zoom)
      disc(pen, head, 1.5 * scene.zoom, "#dfe9ff")
    })
  }
}

pub fn paint_windsock(pen: Pen, scene: Scene) {
  wind = scene.evening.sky.wind()
  line(pen, [windsock, windsock + Vector { y: 30.0 }], "#d9c7a3", 2.5)
  flutter = 0.05 * (scene.seconds() * 7.0).sin()
  placed(pen, windsock, toward(wind.from + 180.0).angle() + flutter, scene.zoom.sqrt(), () => {
    pen.scale(0.6 + wind.knots / 20.0, 1.0)
    fill(pen, "M3 -8 L45 -3 V3 L3 8 Z", "#ff8a4c")
    fill(pen, "M11 -7 L20 -6 V6 L11 7 Z M28 -5 L37 -4 V4 L28 5 Z", "#fff3dc")
  })

  disc(pen, windsock, 3.0, "#f6ecd6")
}
