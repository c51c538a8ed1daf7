// Draws the wind: the flags on either side of the rope, and the streaks that sweep in with a gust.
import ./camera { Camera }
import ./crossing { Crossing }
import ./gust { Signal, Strength, warning_ticks }
import ./picture { Picture, Point, Rgb, rgb }

const line = rgb(0x5c5070)
const staff = rgb(0xd8d0e0)
const limp_cloth = rgb(0xa89cc0)
const streak = rgb(0xb8c4e8)

// In meters. A flag is a pennant, which is longer by a band for each unit of strength.
const flag_spacing = 5
const line_offset = 2.5
const staff_height = 1.15
const flag_height = 0.56
const base_length = 0.5
const band_length = 0.25

// In pixels to a meter. A pennant that's any smaller doesn't point, so none is drawn smaller.
const least_flag_scale = 7.0

pub table strength_color(strength: Strength) -> Rgb {
  1 => rgb(0x5fe88a)
  2 => rgb(0xffe14d)
  3 => rgb(0xff9a2e)
}

pub fn draw(edit picture: Picture, camera: Camera, crossing: Crossing, seconds: F64) {
  // **True flags.** Every flag, and the streaks, are drawn from the wind's own signal.
  claim before draw_flag(signal: shown) { shown == crossing.wind.flags() }
  claim before draw_streaks(signal: shown) { shown == crossing.wind.flags() }

  signal = crossing.wind.flags()

  // The last pair stands behind the far platform, so some are in view right to the end.
  last = crossing.meters_ahead() + 2.5
  for right in [-line_offset, line_offset] {
    if picture.look is not :silhouettes {
      picture.stroke(camera.project(right, 0.0, -2.0), camera.project(right, 0.0, last), 0.0, line)
    }

    for pair in 0..=crossing.meters() / flag_spacing {
      ahead = last - F64(pair * flag_spacing)

      // Farther off than this, the flags would run together.
      farthest = if camera.scale(ahead) < least_flag_scale { 8.0 } else { 16.0 }
      if -2.0 < ahead < farthest {
        draw_flag(edit picture, camera, right, ahead, signal, seconds + F64(pair))
      }
    }
  }

  if signal is some(gust) and picture.look is not :silhouettes {
    draw_streaks(edit picture, gust, seconds)
  }
}

fn draw_flag(
  edit picture: Picture,
  camera: Camera,
  right: F64,
  ahead: F64,
  signal: Signal?,
  seconds: F64,
) {
  scale = camera.scale(ahead)
  foot = pixel_center(camera.project(right, 0.0, ahead))
  top = pixel_center(camera.project(right, staff_height, ahead))
  picture.stroke(foot, top, 0.025 * scale, staff)
  shown = signal else {
    hem = Point { x: top.x + 0.04 * scale * (2.0 * seconds).sin(), y: top.y + 0.35 * scale }
    return picture.stroke(top, hem, 0.08 * scale, limp_cloth)
  }

  draw_pennant(edit picture, top, max(scale, least_flag_scale), shown, seconds)
}

// A shape of a few pixels blurs unless it's lined up with them.
fn pixel_center(point: Point) -> Point {
  Point { x: point.x.floor() + 0.5, y: point.y.floor() + 0.5 }
}

// A triangle, with the middle of its base at `hoist` and its tip downwind.
fn draw_pennant(edit picture: Picture, hoist: Point, scale: F64, signal: Signal, seconds: F64) {
  sag = if signal.phase is :easing { 0.6 } else { 0.0 }
  flutter = if signal.phase is :blowing { 16.0 } else { 9.0 }
  length = (base_length + band_length * F64(signal.strength)) * scale
  height = flag_height * scale
  low = Point { x: hoist.x - length, y: hoist.y - height }
  high = Point { x: hoist.x + length, y: hoist.y + height + sag * length }
  bright = strength_color(signal.strength)
  for band in 0..signal.strength {
    color = if band % 2 == 0 { bright } else { bright.mix(rgb(0xffffff), 0.6) }
    picture.fill(low, high, color, point => {
      along = F64(signal.side.sign) * (point.x - hoist.x) / length
      if (along * F64(signal.strength)).floor() != F64(band) { return 0.0 }
      ripple = 0.06 * scale * (flutter * seconds - 4.0 * along).sin()
      middle = hoist.y + along * (sag * length + ripple)

      // Any thinner than a pixel, the tip could slip between two rows and leave a blunt end.
      thickness = max((1.0 - along) * height, 1.0)
      thickness / 2.0 + 0.5 - (point.y - middle).abs()
    })
  }
}

// The streaks come in from upwind, and reach the walker just as the gust does.
fn draw_streaks(edit picture: Picture, signal: Signal, seconds: F64) {
  (front, count) = match signal.phase {
    :coming(ticks_left) => (0.5 - 0.5 * F64(ticks_left) / F64(warning_ticks), 4 * signal.strength)
    :blowing => (1.0, 4 * signal.strength)
    :easing => (1.0, signal.strength)
  }

  (width, height) = (F64(picture.width), F64(picture.height))
  for index in 0..count {
    // These multiples scatter the streaks evenly. `head` is a share of the width, from upwind.
    head = fraction(0.37 * F64(index * index) + seconds * (0.6 + 0.15 * F64(signal.strength)))
    y = (height * fraction(0.2 + 0.618 * F64(index))).floor() + 0.5
    if head > front { continue }

    x = if signal.side is :right { head * width } else { (1.0 - head) * width }
    tail = x - F64(signal.side.sign) * 0.08 * width
    picture.fill(Point { x: min(x, tail), y }, Point { x: max(x, tail), y }, streak, point => {
      if point.y == y { 0.6 * (point.x - tail) / (x - tail) } else { 0.0 }
    })
  }
}

fn fraction(x: F64) -> F64 { x - x.floor() }
