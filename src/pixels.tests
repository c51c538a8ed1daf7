// Ways for the tests of several modules to look at a picture.
import extra/tui { Color }
import ./game { Game }
import ./gauges { rows_above, rows_below }
import ./picture { Look, Picture, Rgb, rgb }
import ./sitting { Sitting }

pub const black = rgb(0x000000)
pub const white = rgb(0xffffff)

// Returns the x and y of each pixel that has exactly this color.
pub fn pixels_in(picture: Picture, color: Rgb) -> List<(Int, Int)> {
  pixels_where(picture, other => other == color)
}

pub fn pixels_where(picture: Picture, is_wanted: fn(Rgb) -> Bool) -> List<(Int, Int)> {
  var found = List<(Int, Int)>()
  for y in 0..picture.height {
    for x in 0..picture.width {
      if is_wanted(picture.at(x, y)) { found.push((x, y)) }
    }
  }

  found
}

// An empty picture of the size that a screen has room for.
pub fn empty_picture(size: (Int, Int), look: Look) -> Picture {
  Picture.new(size.0, size.1 - rows_above - rows_below, look)
}

fn rgb_of(color: Color) -> Rgb {
  if color is :rgb(red, green, blue) { Rgb { red, green, blue } } else { black }
}

// Renders a whole frame as the program does, and reads the picture back out of its cells.
pub fn picture_on_screen(game: Game, size: (Int, Int), look: Look) -> Picture {
  var sitting = Sitting.new(game, size, look), picture = empty_picture(size, look)
  for row, runs in sitting.render().runs()[rows_above..size.1 - rows_below] {
    var column = 0
    for run in runs {
      for glyph in run.text.chars {
        (top, bottom) = match look {
          :painted | :poster => (rgb_of(run.style.color), rgb_of(run.style.background))
          :silhouettes => (
            if glyph is '█' | '▀' { white } else { black },
            if glyph is '█' | '▄' { white } else { black },
          )
        }

        picture.set(column, 2 * row, top)
        picture.set(column, 2 * row + 1, bottom)
        column += 1
      }
    }
  }

  picture
}
