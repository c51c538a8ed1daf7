// Draws the walker and the pole. The body is one rigid shape that's turned about the feet by the
// true lean, with nothing smoothed or exaggerated.
import math { pi }
import ./attempt { Attempt }
import ./camera { Camera }
import ./picture { Picture, Point, Rgb, rgb }
import ./walker { Walker, degree, max_fatigue, notch, step_ticks, ticks_per_second }

const shirt = rgb(0xf8f4ea)
const sash = rgb(0xe0313f)
const trousers = rgb(0x35a7ff)
const skin = rgb(0xf0b088)
const hair = rgb(0xd9772b)

// The pole passes in front of the flags, so its color is far from all of theirs.
const steel = rgb(0x87d7ff)

// In meters.
const pole_half_length = 1.95
const slide_per_notch = 0.13

// Where the body is on the screen. `angle` is clockwise, in radians.
data Pose { feet: Point, angle: F64, scale: F64 }

// Takes meters to the walker's own right, and up the walker's own body.
fn Pose.place(self, point: (F64, F64)) -> Point {
  (right, up) = point
  Point {
    x: @feet.x + (right * @angle.cos() + up * @angle.sin()) * @scale,
    y: @feet.y + (right * @angle.sin() - up * @angle.cos()) * @scale,
  }
}

fn Pose.limb(
  self,
  edit picture: Picture,
  from: (F64, F64),
  to: (F64, F64),
  radius: F64,
  color: Rgb,
) {
  picture.stroke(@place(from), @place(to), radius * @scale, color)
}

fn pose_on_rope(camera: Camera, walker: Walker) -> Pose {
  Pose {
    feet: camera.feet,
    angle: (F64(walker.lean) / F64(degree)).to_radians(),
    scale: camera.zoom,
  }
}

// The walker keeps turning the same way, and dwindles into the gorge.
fn Pose.tumbled(self, seconds: F64) -> Pose {
  way = if @angle < 0.0 { -1.0 } else { 1.0 }
  shrink = 1.0 / (1.0 + 2.5 * seconds * seconds)
  Pose {
    feet: Point {
      x: @feet.x + way * (1.0 - shrink) * @scale,
      y: @feet.y - 0.15 * (1.0 - shrink) * @scale,
    },
    angle: @angle + way * 2.2 * seconds,
    scale: @scale * shrink,
  }
}

pub fn draw(edit picture: Picture, camera: Camera, attempt: Attempt) {
  // **True pose.** On the rope, the body is drawn once, and turned by exactly the lean.
  claim if attempt.is_on_rope() { draw_body.calls.size == 1 }
  claim before draw_body(_, drawn, _, _) {
    if attempt.is_on_rope() {
      identical(drawn.angle, (F64(attempt.crossing.walker.lean) / 1_000_000.0).to_radians())
    }
  }

  walker = attempt.crossing.walker
  pose = pose_on_rope(camera, walker)
  seconds = F64(attempt.ticks_since_end()) / F64(ticks_per_second)

  // Tired arms let the pole sink, and a walker who's across lifts it overhead.
  held_at = 1.15 - 0.25 * F64(walker.fatigue) / F64(max_fatigue)
  match attempt.crossing.outcome() {
    none => draw_body(edit picture, pose, walker, held_at)
    some(:fell) => if seconds < 3.0 {
      draw_body(edit picture, pose.tumbled(seconds), walker, held_at)
    }
    some(:across) => {
      upright = Pose { ..pose, angle: pose.angle * max(1.0 - 2.0 * seconds, 0.0) }
      draw_body(edit picture, upright, walker, min(held_at + 2.0 * seconds, 1.95))
    }
  }
}

fn draw_body(edit picture: Picture, pose: Pose, walker: Walker, pole_height: F64) {
  slide = slide_per_notch * F64(walker.pole.offset) / F64(notch)
  pole_end = (slide - pole_half_length, pole_height)
  pose.limb(edit picture, pole_end, (slide + pole_half_length, pole_height), 0.05, steel)

  for side in [-1.0, 1.0] {
    tip = slide + side * pole_half_length
    pose.limb(edit picture, (tip - side * 0.15, pole_height), (tip, pole_height), 0.085, sash)
    draw_leg(edit picture, pose, side, swing(walker, side))

    hand = (side * 0.5 + 0.3 * slide, pole_height)
    elbow = (side * 0.36 + 0.15 * slide, (1.36 + pole_height) / 2.0 - 0.05)
    pose.limb(edit picture, elbow, hand, 0.05, skin)
    pose.limb(edit picture, (side * 0.17, 1.38), elbow, 0.06, shirt)
  }

  pose.limb(edit picture, (0.0, 1.0), (0.0, 1.31), 0.17, shirt)
  pose.limb(edit picture, (-0.11, 0.9), (0.11, 0.9), 0.06, sash)
  pose.limb(edit picture, (0.0, 1.5), (0.0, 1.63), 0.115, skin)
  pose.limb(edit picture, (0.0, 1.68), (0.0, 1.68), 0.13, hair)
}

// How far this leg is swung out and up, from 0 to 1. The legs take turns.
fn swing(walker: Walker, side: F64) -> F64 {
  max(side * (pi * F64(walker.walked) / F64(step_ticks)).sin(), 0.0)
}

fn draw_leg(edit picture: Picture, pose: Pose, side: F64, swung: F64) {
  knee = (side * (0.1 + 0.14 * swung), 0.46 + 0.08 * swung)
  foot = (side * (0.02 + 0.24 * swung), 0.06 + 0.16 * swung)
  pose.limb(edit picture, (side * 0.08, 0.84), knee, 0.075, trousers)
  pose.limb(edit picture, knee, foot, 0.055, trousers)
  pose.limb(edit picture, foot, foot, 0.06, shirt)
}
