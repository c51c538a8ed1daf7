// Draws the scenery: a sunset, the far cliff with its river, the platforms and the rope. Colors are
// laid in flat bands, which a terminal is sent in far fewer bytes than a fine texture.
import ./camera { Camera, setback }
import ./crossing { Crossing }
import ./picture { Look, Picture, Point, Rgb, rgb }

const high_sky = rgb(0x4a4a94)
const low_sky = rgb(0xffab70)
const sun = rgb(0xffeab0)
const far_hills = rgb(0xb06e8c)
const near_hills = rgb(0x6c4c7c)
const pine = rgb(0x1f4a48)
const grass = rgb(0x4f7a4a)
const rocks = [rgb(0x74465a), rgb(0x5e3a54), rgb(0x4a2f4c)]
const depths = rgb(0x141a36)
const river = rgb(0x2c5c88)
const planks = rgb(0xc08a50)
const timber = rgb(0x7c4c2c)
const rope = rgb(0xd8b880)

// Of 256 colors, the nearest to any dark and muted one is a gray. So a poster's land has colors of
// its own, from among the 256. The rocks run from the sunlit rim down into the shadows.
const poster_pine = rgb(0x005f5f)
const poster_grass = rgb(0x005f00)  // Any lighter, and green flags would be lost against it.

const poster_rocks = [
  rgb(0xaf5f5f),
  rgb(0x875f5f),
  rgb(0x87005f),
  rgb(0x5f005f),
  rgb(0x87005f),
  rgb(0x5f005f),
  rgb(0x5f0087),
  rgb(0x5f005f),
  rgb(0x000087),
  rgb(0x00005f),
]

pub fn draw(edit picture: Picture, camera: Camera, crossing: Crossing) {
  ahead = crossing.meters_ahead()

  // As silhouettes, the land would swallow the walker.
  if picture.look is not :silhouettes {
    draw_sky(edit picture, camera)
    draw_cliff(edit picture, camera, ahead + 2.5)
    draw_pines(edit picture, camera, ahead + 5.0)
    draw_deck(edit picture, camera, ahead - 0.3, ahead + 3.0)
    draw_deck(edit picture, camera, -3.0, 0.3 - crossing.meters_behind())
  }

  draw_arch(edit picture, camera, ahead + 1.0)
  draw_rope(edit picture, camera, crossing)
}

// An uneven wave, from about -1 to 1.
fn ridge(x: F64) -> F64 {
  0.55 * x.sin() + 0.3 * (2.3 * x + 1.0).sin() + 0.15 * (5.1 * x).sin()
}

fn draw_sky(edit picture: Picture, camera: Camera) {
  for y in 0..picture.height {
    color = high_sky.mix(low_sky, min(F64(y) / camera.horizon, 1.0))
    for x in 0..picture.width { picture.set(x, y, color) }
  }

  zoom = camera.zoom
  picture.dot(
    Point { x: camera.feet.x + 1.7 * zoom, y: camera.horizon - 0.2 * zoom },
    0.26 * zoom,
    sun,
  )
  for x in 0..picture.width {
    across = (F64(x) - camera.feet.x) / zoom
    far_top = camera.horizon - (0.14 + 0.18 * ridge(1.9 * across + 2.0)) * zoom
    near_top = camera.horizon + (0.08 - 0.1 * ridge(2.7 * across)) * zoom
    for y in far_top.to_int_clamped(0, picture.height)..picture.height {
      picture.set(x, y, if F64(y) < near_top { far_hills } else { near_hills })
    }
  }
}

fn draw_cliff(edit picture: Picture, camera: Camera, ahead: F64) {
  edge = camera.project(0.0, 0.0, ahead).y
  grass_top = camera.project(0.0, 0.0, 1.5 * ahead + 8.0).y

  // A distant cliff is drawn larger than life, so that its layers stay apart.
  scale = camera.scale(ahead) + 0.12 * camera.zoom
  for x in 0..picture.width {
    across = (F64(x) - camera.feet.x) / scale
    (fold, bank) = (0.6 * ridge(0.6 * across), 6.3 + 0.5 * ridge(0.35 * across + 4.0))
    for y in grass_top.to_int_clamped(0, picture.height)..picture.height {
      depth = (F64(y) - edge) / scale
      picture.set(x, y, cliff_color(picture.look, depth, fold, bank))
    }
  }
}

// `fold` bends the layers of rock, and `bank` is the depth of the river.
fn cliff_color(look: Look, depth: F64, fold: F64, bank: F64) -> Rgb {
  if depth < 0.15 + 0.2 * fold {
    return if look is :poster { poster_grass } else { grass }
  }

  if bank < depth < bank + 0.7 { return river }
  layer = (1.3 * (depth + fold + 1.0)).to_int_clamped(0, 100)
  if look is :poster { return poster_rocks[min(layer, poster_rocks.size - 1)] }
  rocks[layer % rocks.size].mix(depths, (F64(layer - 1) / 8.0).clamp(0.0, 1.0))
}

fn draw_pines(edit picture: Picture, camera: Camera, ahead: F64) {
  for tree in -16..=16 {
    if tree.abs() < 2 { continue }
    right = 2.1 * F64(tree) + 0.7 * (7.0 * F64(tree)).sin()
    height = 2.3 + 0.8 * (3.0 * F64(tree) + 1.0).sin()
    (tip, foot) = (camera.project(right, height, ahead), camera.project(right, 0.0, ahead))
    spread = 0.3 * (foot.y - tip.y)
    picture.fill(
      Point { x: tip.x - spread, y: tip.y },
      Point { x: tip.x + spread, y: foot.y },
      if picture.look is :poster { poster_pine } else { pine },
      point => min(0.3 * (point.y - tip.y) - (point.x - tip.x).abs(), foot.y - point.y) + 0.5,
    )
  }
}

// A platform is a row of planks, from `near` to `far` meters ahead.
fn draw_deck(edit picture: Picture, camera: Camera, near: F64, far: F64) {
  for plank in 0..((far - near) / 0.3).to_int_clamped(0, 20) {
    back = far - 0.3 * F64(plank)
    low = camera.project(-1.3, 0.0, back)
    high = Point {
      x: camera.project(1.3, 0.0, back).x,
      y: camera.project(0.0, -0.15, back - 0.3).y,
    }

    picture.box(low, high, if plank % 2 == 0 { planks } else { planks.mix(timber, 0.4) })
  }
}

// The finish, on the far platform.
fn draw_arch(edit picture: Picture, camera: Camera, ahead: F64) {
  radius = 0.07 * camera.scale(ahead)
  for right in [-1.2, 1.2] {
    picture.stroke(
      camera.project(right, 0.0, ahead),
      camera.project(right, 2.6, ahead),
      radius,
      planks,
    )
  }

  picture.stroke(
    camera.project(-1.45, 2.6, ahead),
    camera.project(1.45, 2.6, ahead),
    1.5 * radius,
    sun,
  )
}

// The rope has a dark band every half meter, which slides by as the walker goes.
fn draw_rope(edit picture: Picture, camera: Camera, crossing: Crossing) {
  for band in reverse 0..4 * crossing.meters() {
    near = F64(band) / 4.0 - crossing.meters_behind()
    if near < -setback / 2.0 { break }
    picture.stroke(
      camera.project(0.0, 0.0, near),
      camera.project(0.0, 0.0, near + 0.25),
      0.035 * camera.scale(near),
      if band % 2 == 0 { rope } else { timber },
    )
  }
}
