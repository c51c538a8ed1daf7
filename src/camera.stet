// The view from behind the walker and a little above. It never tilts or sways, so upright on the
// screen is always truly upright.
import ./picture { Picture, Point }

// How far behind the walker the camera is, in meters.
pub const setback = 5.0

// `zoom` is the pixels to a meter at the walker's distance.
pub data Camera { feet: Point, horizon: F64, zoom: F64 }

// The walker is as large as it can be with the whole pole in view.
pub fn Camera.new(picture: Picture) -> Camera {
  (width, height) = (F64(picture.width), F64(picture.height))
  zoom = min(0.32 * height, width / 6.0)
  feet = Point { x: F64(picture.width / 2) + 0.5, y: 0.5 * height + 1.36 * zoom }
  Camera { feet, horizon: feet.y - 2.4 * zoom, zoom }
}

// Returns the pixels to a meter, this many meters ahead of the walker.
pub fn Camera.scale(self, ahead: F64) -> F64 { @zoom * setback / (setback + ahead) }

// Takes meters right of the rope, above it and ahead of the walker.
pub fn Camera.project(self, right: F64, up: F64, ahead: F64) -> Point {
  scale = @scale(ahead)
  rope_y = @horizon + (@feet.y - @horizon) * scale / @zoom
  Point { x: @feet.x + right * scale, y: rope_y - up * scale }
}
