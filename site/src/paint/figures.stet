// The mounts as they look from above, facing east. Each outline is only the animal's right half,
// and is painted again in a mirror.
import browser
import math { tau }
import ../kinds { Kind }
import ./brushes { Pen }

pub data Shape { outline: Text, color: Literal }

// `reach` is how far the figure's outlines go from its middle, with a little to spare.
pub data Figure { wing: List<Shape>, body: List<Shape>, reach: Int, beats_per_second: F64 }

fn shape(color: Literal, outline: Str) -> Shape { Shape { outline, color } }

const goose = Figure {
  reach: 30,
  beats_per_second: 2.3,
  wing: [
    shape("#6b5a4e", "M4 3 Q9 11 6 16 Q1 24 -6 28 Q-3 20 -4 15 Q-6 9 -5 3 Z"),
    shape("#e3cf9f", "M4 3 Q9 11 6 16 L2 21 Q-3 13 -3 3 Z"),
  ],
  body: [
    shape("#fff6e2", "M-14 0 L-11 2.8 Q-4 6.5 4 4.5 Q7 3 9 1.5 V0 Z"),
    shape("#f6a13a", "M21 1.5 L26.5 0 H21 Z"),
    shape("#fff6e2", "M7 0 V1.7 L16 1.2 Q19 3.2 22 1.2 V0 Z"),
    shape("#c9822f", "M-5 0 V3.2 H1 V0 Z"),
  ],
}

const horse = Figure {
  reach: 47,
  beats_per_second: 1.4,
  wing: [
    shape(
      "#b5dcf7",
      "M8 4 Q16 18 10 30 Q6 39 -4 44 L-2 37 L-9 38 L-6 31 L-13 31 L-9 24 L-14 22 L-8 16 L-12 13 L-4 4 Z",
    ),
    shape("#ffffff", "M8 4 Q16 18 10 30 L4 36 Q3 30 0 28 Q1 23 -3 20 Q0 15 -3 12 L0 4 Z"),
  ],
  body: [
    shape("#f2c46b", "M-14 0 Q-20 5 -33 4 Q-28 1.5 -37 0 Z"),
    shape("#d5deee", "M-9 6 L-24 9.5 L-24.5 7.5 L-13 2 Z M8 5 L20 8.5 L20.5 6.5 L11 2 Z"),
    shape(
      "#f7f8ff",
      "M-17 0 Q-17 7 -8 7 L4 6 Q11 6 13 3.4 L21 2.8 Q24 4.6 27 3.2 L33 2.3 Q35 1.5 35 0 Z",
    ),
    shape("#d5deee", "M22 2 L19.5 6 L25 3 Z"),
    shape("#f2c46b", "M7 0 Q14 2.8 24 1.1 L26 0 Z"),
    shape("#3f7fc4", "M-7 0 V6.9 L2 6.2 V0 Z"),
    shape("#7a4a2c", "M-5.5 0 A3.2 3.2 0 0 0 0.9 0 Z"),
  ],
}

const dragon = Figure {
  reach: 64,
  beats_per_second: 0.8,
  wing: [
    shape("#b574dd", "M8 5 L20 26 L12 62 Q4 50 -10 52 Q-8 40 -21 36 Q-13 27 -20 17 Q-10 14 -9 5 Z"),
    shape("#cf9bf0", "M19 26 L-10 52 Q-8 40 -21 36 Z"),
    shape(
      "#6d3596",
      "M10 4 L22 25 L26 26 L22 28 L12 62 L18 28 L-10 52 L16 27 L-21 36 L16 24 L4 6 Z",
    ),
  ],
  body: [
    shape("#6d3596", "M-14 5.5 Q-32 3 -50 1 L-47 6 L-62 0 H-14 Z M-8 7 L-22 14 L-27 12 L-17 3 Z"),
    shape("#f4dfb0", "M30 3 L21 10 L33 5.5 Z"),
    shape("#8547b3", "M-18 0 V4.5 Q-4 11 8 7 Q14 4 26 3 Q29 7 34 5 L43 2.8 Q45 1.5 45 0 Z"),
    shape(
      "#ffc45e",
      "M22 0 L14 2 L15 0 L6 2.6 L7 0 L-3 3 L-2 0 L-12 2.6 L-11 0 L-21 2 L-20 0 L-30 1.3 V0 Z",
    ),
    shape("#fff1a8", "M34 2.2 L38 2.6 L34.5 4 Z"),
  ],
}

pub fn figure_of(kind: Kind) -> Figure {
  match kind {
    :goose => goose
    :horse => horse
    :dragon => dragon
  }
}

// The color of a kind's routes and labels.
pub table color_of(kind: Kind) -> Literal {
  :goose  => "#ffdf8e"
  :horse  => "#9fdcff"
  :dragon => "#dcaeff"
}

pub const wings_folded = 0.22

// How far the wings reach at some moment of their beat, as a share of their whole span.
pub fn wing_spread(kind: Kind, seconds: F64) -> F64 {
  0.83 + 0.17 * (tau * figure_of(kind).beats_per_second * seconds).sin()
}

// Paints a mount at the origin. With a `tint`, all of it is that one color, as a shadow is.
pub fn paint(pen: Pen, kind: Kind, spread: F64, tint: Str? = none) {
  figure = figure_of(kind)
  paint_mirrored(pen, figure.wing[..if tint is none { figure.wing.size } else { 1 }], spread, tint)
  paint_mirrored(pen, figure.body, 1.0, tint)
}

fn paint_mirrored(pen: Pen, shapes: [Shape], spread: F64, tint: Str?) {
  for shape in shapes {
    half = Path2D(shape.outline)
    whole = Path2D()
    whole.add_path(half, d: spread)
    whole.add_path(half, d: -spread)
    pen.fill_style = tint else shape.color
    pen.fill(whole, :nonzero)
  }
}
