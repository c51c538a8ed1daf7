// A grid of square pixels, two to a terminal cell, with smooth-edged shapes. The smooth edges are
// what lets a lean of less than a pixel show.
import extra/tui { Color, Frame, Style }

pub data Rgb { red: u8, green: u8, blue: u8 }

pub fn rgb(hex: u32) -> Rgb {
  Rgb { red: u8.wrap(hex >> 16), green: u8.wrap(hex >> 8), blue: u8.wrap(hex) }
}

fn mix_channel(from: u8, to: u8, amount: F64) -> u8 {
  u8((F64(from) + (F64(to) - F64(from)) * amount).round().to_int_clamped(0, 255))
}

// Returns the color that's `amount` of the way from this one to the other.
pub fn Rgb.mix(self, other: Rgb, amount: F64) -> Rgb {
  Rgb {
    red: mix_channel(@red, other.red, amount),
    green: mix_channel(@green, other.green, amount),
    blue: mix_channel(@blue, other.blue, amount),
  }
}

pub fn Rgb.color(self) -> Color { :rgb(@red, @green, @blue) }

// In pixels from the top left.
pub data Point { x: F64, y: F64 }

// A poster is painted too, but for a terminal with 256 colors. Silhouettes are for one with fewer,
// or none. They show only where shapes were drawn.
pub type Look = painted | poster | silhouettes

const blank = rgb(0x000000)
const ink = rgb(0xffffff)

pub type Picture {
  pub readonly width: Size,
  pub readonly height: Size,
  pub readonly look: Look,
  pixels: List<Rgb>,
}

pub fn Picture.new(columns: Size, rows: Size, look: Look) -> Picture {
  Picture { width: columns, height: 2 * rows, look, pixels: List.filled(columns * 2 * rows, blank) }
}

pub fn Picture.at(self, x: Size, y: Size) -> Rgb { @pixels[y * @width + x] }

pub fn Picture.set(edit self, x: Size, y: Size, color: Rgb) { @pixels[y * @width + x] = color }

// Draws a shape that lies within the box from `low` to `high`. `coverage` says how much of the
// pixel that's centered on a point it covers, where 1 or more is all of it.
pub fn Picture.fill(edit self, low: Point, high: Point, color: Rgb, coverage: fn(Point) -> F64) {
  for y in (low.y - 1.0).to_int_clamped(0, @height)..(high.y + 2.0).to_int_clamped(0, @height) {
    for x in (low.x - 1.0).to_int_clamped(0, @width)..(high.x + 2.0).to_int_clamped(0, @width) {
      amount = coverage(Point { x: F64(x) + 0.5, y: F64(y) + 0.5 }).clamp(0.0, 1.0)
      match @look {
        :painted | :poster => if amount > 0.0 { @set(x, y, @at(x, y).mix(color, amount)) }
        :silhouettes => if amount >= 0.5 { @set(x, y, ink) }
      }
    }
  }
}

// Draws a line with round ends. However small the radius, it's a pixel thick.
pub fn Picture.stroke(edit self, from: Point, to: Point, radius: F64, color: Rgb) {
  reach = max(radius, 0.5)
  low = Point { x: min(from.x, to.x) - reach, y: min(from.y, to.y) - reach }
  high = Point { x: max(from.x, to.x) + reach, y: max(from.y, to.y) + reach }
  @fill(low, high, color, point => reach + 0.5 - distance_to_line(point, from, to))
}

pub fn Picture.dot(edit self, center: Point, radius: F64, color: Rgb) {
  @stroke(center, center, radius, color)
}

pub fn Picture.box(edit self, low: Point, high: Point, color: Rgb) {
  @fill(low, high, color, point => {
    min(min(point.x - low.x, high.x - point.x), min(point.y - low.y, high.y - point.y)) + 0.5
  })
}

fn distance_to_line(point: Point, from: Point, to: Point) -> F64 {
  (line_x, line_y) = (to.x - from.x, to.y - from.y)
  (x, y) = (point.x - from.x, point.y - from.y)
  length_squared = line_x * line_x + line_y * line_y
  along = if length_squared > 0.0 {
    ((x * line_x + y * line_y) / length_squared).clamp(0.0, 1.0)
  } else {
    0.0
  }

  ((x - along * line_x).powi(2) + (y - along * line_y).powi(2)).sqrt()
}

table silhouette_glyph(has_top: Bool, has_bottom: Bool) -> Str {
  true  | true  => "█"
  true  | false => "▀"
  false | true  => "▄"
  false | false => " "
}

pub fn Picture.show(self, edit frame: Frame, first_row: Int) {
  for row in 0..@height / 2 {
    for column in 0..@width {
      (top, bottom) = (@at(column, 2 * row), @at(column, 2 * row + 1))
      (glyph, style) = match @look {
        :painted | :poster => ("▀", Style { color: top.color(), background: bottom.color() })
        :silhouettes => (silhouette_glyph(top == ink, bottom == ink), Style {})
      }

      frame.put(column, first_row + row, glyph, style)
    }
  }
}
