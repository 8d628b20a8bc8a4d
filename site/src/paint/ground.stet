// The hill, the meadow and the inn, which never move and so have a canvas of their own.
import browser
import random
import ../field { meadow, meadow_radius }
import ../vector { Vector, toward }
import ./brushes { Pen, disc, fill, glow, line, placed, polygon, ring, stroke }

const lamplight = "255 196 110"
pub const inn = Vector { x: 352.0, y: 292.0 }
const river = "M690 820 C740 745 820 770 862 700 S905 600 980 570"
const road = "M352 322 C345 365 270 350 248 400 S215 500 160 490 S70 520 110 590 S120 720 -10 745"

// The hill's terraces, from the valley up, each with its radius.
const terraces: List<(F64, Text)> = [
  (560.0, "#1a2c45"), (485.0, "#1c3549"), (415.0, "#1f3f4c"), (350.0, "#244a4f"),
  (290.0, "#2b5652"), (236.0, "#356355"),
]

pub fn paint(pen: Pen) {
  pen.fill_style = "#18233f"
  pen.fill_rect(0, 0, field.width, field.height)
  for level, (radius, color) in terraces { paint_terrace(pen, level, radius, color) }
  paint_river_and_road(pen)
  paint_woods(pen)
  glow(pen, Vector { x: -60.0, y: 60.0 }, 720.0, "255 140 110", 0.24)
  paint_meadow(pen)
  placed(pen, inn, 0.0, 1.0, () => paint_inn(pen))
}

// A closed line round the hill that wanders as a contour does.
pub fn contour(level: Int, radius: F64) -> List<Vector> {
  List.filled_by(121, step => {
    bearing = F64(step) * 3.0
    angle = bearing.to_radians()
    phase = F64(level) * 0.55
    wobble = 0.045 * (3.0 * angle + phase).sin() + 0.022 * (7.0 * angle - 2.0 * phase).sin()
    way = toward(bearing) * (radius * (1.0 + wobble))
    meadow + Vector { x: way.x * 1.1, y: way.y * 0.94 + 12.0 }
  })
}

fn paint_terrace(pen: Pen, level: Int, radius: F64, color: Str) {
  edge = contour(level, radius)
  polygon(pen, edge.map(point => point + Vector { x: 5.0, y: 8.0 }), "rgb(8 12 30 / 0.22)")
  polygon(pen, edge, color)
  line(pen, edge, "rgb(200 240 220 / 0.07)", 1.5)
}

fn paint_river_and_road(pen: Pen) {
  stroke(pen, river, "#15203a", 26.0)
  stroke(pen, river, "#34507e", 17.0)
  stroke(pen, river, "rgb(190 210 255 / 0.14)", 5.0)
  stroke(pen, road, "rgb(214 190 140 / 0.2)", 8.0)
  stroke(pen, "M352 322 Q375 355 418 366 M480 455 V490", "rgb(214 190 140 / 0.26)", 7.0)
}

// The seed is fixed, so that the same trees stand there every evening.
fn paint_woods(pen: Pen) {
  var rng = random.new(12)
  var trees = List<(Vector, F64)>()
  for copse in 0..26 {
    middle = meadow + toward(F64(copse) * 137.5) * (315.0 + rng.float() * 270.0)
    for _ in 0..rng.between(4, 14) {
      trees.push((middle + Vector { x: rng.normal() * 24.0, y: rng.normal() * 15.0 }, rng.float()))
    }
  }

  trees.retain(tree => not is_in_the_way(pen, tree.0))
  trees.sort_by(tree => tree.0.y.to_int_clamped())
  for (foot, growth) in trees {
    placed(pen, foot, 0.0, 0.7 + growth * 0.6, () => paint_fir(pen))
  }
}

fn is_in_the_way(pen: Pen, foot: Vector) -> Bool {
  pen.save()
  pen.reset_transform()
  pen.line_width = 40
  is_on_them = pen.is_point_in_stroke(Path2D("{river} {road}"), foot.x, foot.y - 4.0)
  pen.restore()
  is_on_them
}

fn paint_fir(pen: Pen) {
  fill(pen, "M-6 1 L15 8 L7 -2 Z", "rgb(6 10 26 / 0.28)")
  fill(pen, "M0 -22 L5 -11 H3 L8 0 H-8 L-3 -11 H-5 Z", "#142c38")
  fill(pen, "M0 -22 V0 H-8 L-3 -11 H-5 Z", "#25504f")
}

fn paint_meadow(pen: Pen) {
  glow(pen, meadow, 190.0, "230 230 150", 0.2)
  disc(pen, meadow, meadow_radius, "#648f5a")
  for radius in [18.0, 42.0] { ring(pen, meadow, radius, "rgb(235 255 190 / 0.1)", 12.0) }
  ring(pen, meadow, 6.0, "rgb(255 250 220 / 0.6)", 2.0)
  for bearing in 0..360 by 30 {
    lantern = meadow + toward(F64(bearing)) * meadow_radius
    glow(pen, lantern, 15.0, lamplight, 0.55)
    disc(pen, lantern, 2.2, "#ffe9b8")
  }
}

pub fn paint_inn(pen: Pen) {
  glow(pen, Vector { y: 20.0 }, 95.0, lamplight, 0.3)
  fill(pen, "M-46 28 H48 L70 38 H-30 Z", "rgb(6 10 26 / 0.3)")
  fill(pen, "M24 -46 H34 V-20 H24 Z", "#6f5a5c")
  fill(pen, "M-44 -6 H44 V29 H-44 Z", "#e3cfa8")
  fill(pen, "M-51 -3 L-38 -34 H38 L51 -3 Z", "#8c4040")
  stroke(pen, "M-46 -13 H46 M-42 -23 H42", "rgb(40 10 20 / 0.25)", 1.2)
  fill(pen, "M-17 29 V-14 L0 -33 L17 -14 V29 Z", "#f1dfba")
  stroke(pen, "M-21 -11 L0 -35 L21 -11", "#a8524a", 5.0)
  stroke(pen, "M-44 0 V28 M44 0 V28 M-17 -10 V28 M17 -10 V28 M-17 3 H17", "#5b3f36", 1.8)
  fill(pen, "M-7 29 V15 A7 7 0 0 1 7 15 V29 Z", "#ffb454")
  for (x, y) in [(-31.0, 12.0), (31.0, 12.0), (0.0, -10.0)] {
    placed(pen, Vector { x, y }, 0.0, 1.0, () => {
      fill(pen, "M-6 -6 H6 V6 H-6 Z", "#ffc45e")
      stroke(pen, "M-6 -6 H6 V6 H-6 Z M0 -6 V6 M-6 0 H6", "#5b3f36", 1.1)
    })
  }
}
