// Short ways to say the things that all the pictures are made of.
import browser
import math { tau }
import ../area { Area }
import ../field
import ../vector { Vector }

pub type Pen = CanvasRenderingContext2D

pub const danger = "#ff7088"
pub const caution = "#ff9d4d"
pub const safe = "#8dffb0"

pub const serif =
  "'Iowan Old Style', 'Palatino Linotype', Palatino, Georgia, 'Liberation Serif', serif"

// Clears the canvas, gives it so many pixels across, and scales the pen to the map's units.
pub fn prepare(canvas: HTMLCanvasElement, pixels: F64) -> Pen? {
  pen = try canvas.get_context("2d")
  width = pixels.round().to_int_clamped(100, 2400)
  scale = F64(width) / field.width
  height = (field.height * scale).round().to_int_clamped()
  if canvas.width != width or canvas.height != height {
    canvas.width = width
    canvas.height = height
  }

  pen.set_transform(scale, 0.0, 0.0, scale, 0.0, 0.0)
  pen.clear_rect(0, 0, field.width, field.height)
  pen.line_cap = :round
  pen.line_join = :round
  pen
}

pub fn disc(pen: Pen, center: Vector, radius: F64, color: Str) {
  pen.fill_style = color
  pen.begin_path()
  pen.arc(center.x, center.y, radius, 0, tau)
  pen.fill()
}

// Part of a circle, clockwise from one bearing to another.
pub fn arc(pen: Pen, center: Vector, radius: F64, from: F64, to: F64, color: Str, width: F64) {
  pen.stroke_style = color
  pen.line_width = width
  pen.begin_path()
  pen.arc(center.x, center.y, radius, (from - 90.0).to_radians(), (to - 90.0).to_radians())
  pen.stroke()
}

pub fn ring(pen: Pen, center: Vector, radius: F64, color: Str, width: F64) {
  arc(pen, center, radius, 0.0, 360.0, color, width)
}

// A light that fades outward. `rgb` is three numbers, such as "255 200 120".
pub fn glow(pen: Pen, center: Vector, radius: F64, rgb: Str, opacity: F64) {
  light = pen.create_radial_gradient(center.x, center.y, 0, center.x, center.y, radius)
  light.add_color_stop(0, "rgb({rgb} / {opacity})")
  light.add_color_stop(1, "rgb({rgb} / 0)")
  pen.fill_style = light
  pen.fill_rect(center.x - radius, center.y - radius, radius * 2.0, radius * 2.0)
}

fn trace_through(pen: Pen, points: [Vector]) {
  pen.begin_path()
  for point in points { pen.line_to(point.x, point.y) }
}

pub fn line(pen: Pen, points: [Vector], color: Str, width: F64) {
  trace_through(pen, points)
  pen.stroke_style = color
  pen.line_width = width
  pen.stroke()
}

pub fn polygon(pen: Pen, points: [Vector], color: Str) {
  trace_through(pen, points)
  pen.fill_style = color
  pen.fill()
}

// An outline is written as an SVG path.
pub fn fill(pen: Pen, outline: Str, color: Str) {
  pen.fill_style = color
  pen.fill(Path2D(outline), :nonzero)
}

pub fn stroke(pen: Pen, outline: Str, color: Str, width: F64) {
  pen.stroke_style = color
  pen.line_width = width
  pen.stroke(Path2D(outline))
}

// Draws with the origin moved to `at`, turned by an angle in radians, and scaled.
pub fn placed(pen: Pen, at: Vector, angle: F64, scale: F64, draw: fn()) {
  pen.save()
  pen.translate(at.x, at.y)
  pen.rotate(angle)
  pen.scale(scale, scale)
  draw()
  pen.restore()
}

pub fn faded(pen: Pen, opacity: F64, draw: fn()) {
  before = pen.global_alpha
  pen.global_alpha = before * opacity.clamp(0.0, 1.0)
  draw()
  pen.global_alpha = before
}

const label_size = 14.0
const placard_size = 15.0

fn set_font(pen: Pen, size: F64) {
  pen.font = "600 {size}px system-ui, sans-serif"
  pen.text_align = :center
  pen.text_baseline = :middle
}

// Returns the nearest spot to `at` where the words fit on the map, and their width.
fn fit(pen: Pen, words: Str, at: Vector, size: F64) -> (Vector, F64) {
  set_font(pen, size)
  width = pen.measure_text(words).width
  half = min(width / 2.0 + size, field.width / 2.0)
  x = at.x.clamp(half, field.width - half)
  y = at.y.clamp(size * 1.3, field.height - size * 1.3)
  (Vector { x, y }, width)
}

pub fn label_width(pen: Pen, words: Str, zoom: F64) -> F64 {
  set_font(pen, label_size * zoom)
  pen.measure_text(words).width
}

// Writes words with a dark edge, as near to `at` as they fit.
pub fn label(pen: Pen, words: Str, at: Vector, color: Str, zoom: F64) {
  label_at(pen, words, fit(pen, words, at, label_size * zoom).0, color, zoom)
}

pub fn label_at(pen: Pen, words: Str, spot: Vector, color: Str, zoom: F64) {
  set_font(pen, label_size * zoom)
  pen.stroke_style = "rgb(10 14 32 / 0.8)"
  pen.line_width = 4.0 * zoom
  pen.stroke_text(words, spot.x, spot.y)
  pen.fill_style = color
  pen.fill_text(words, spot.x, spot.y)
}

pub const placard_row = 28.0

pub data Row { words: Text, color: Text }
pub data Plate { row: Row, area: Area }

// Gives each row a plate. The last is at `at`, if that leaves room for the rest above it.
pub fn placard(pen: Pen, rows: [Row], at: Vector, zoom: F64) -> List<Plate> {
  row_height = placard_row * zoom
  var y = at.y - row_height * F64(rows.size - 1)
  rows.map(row => {
    (middle, width) = fit(pen, row.words, Vector { x: at.x, y }, placard_size * zoom)
    y = middle.y + row_height
    Plate {
      row,
      area: Area { middle, half: Vector { x: width + row_height, y: row_height } / 2.0 },
    }
  })
}

pub fn paint_plate(pen: Pen, plate: Plate, zoom: F64) {
  Area { middle, half } = plate.area
  to_end = Vector { x: half.x - half.y }
  line(pen, [middle - to_end, middle + to_end], "rgb(14 18 38 / 0.88)", half.y * 2.0)
  set_font(pen, placard_size * zoom)
  pen.fill_style = plate.row.color
  pen.fill_text(plate.row.words, middle.x, middle.y)
}
