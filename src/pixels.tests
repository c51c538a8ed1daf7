// A way for the tests of several modules to look at a picture.
import ./picture { Picture, Rgb }

// Returns the x and y of each pixel that has exactly this color.
pub fn pixels_in(picture: Picture, color: Rgb) -> List<(Int, Int)> {
  var found = List<(Int, Int)>()
  for y in 0..picture.height {
    for x in 0..picture.width {
      if picture.at(x, y) == color { found.push((x, y)) }
    }
  }

  found
}
