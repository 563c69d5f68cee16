// Writes a board's name on it, so that it can be recognised from a seat.
import text_search
import ./blocks { Face }
import ./raster { Color, Raster }

const alphabet = "abcdefghijklmnopqrstuvwxyz0123456789"

// Each letter is three squares wide and five high, in the alphabet's order.
const font: List<Text> = [
  ".#. ##. .## ##. ### ### .## #.# ### ..# #.# #.. #.# ### .#. ##. .#. ##.",
  "#.# #.# #.. #.# #.. #.. #.. #.# .#. ..# #.# #.. ### #.# #.# #.# #.# #.#",
  "### ##. #.. #.# ##. ##. #.# ### .#. ..# ##. #.. ### #.# #.# ##. #.# ##.",
  "#.# #.# #.. #.# #.. #.. #.# #.# .#. #.# #.# #.. #.# #.# #.# #.. ### #.#",
  "#.# ##. .## ##. ### #.. .## #.# ### .#. #.# ### #.# #.# .#. #.. .## #.#",
  ".## ### #.# #.# #.# #.# #.# ### ### .#. ##. ##. #.# ### .## ### ### ###",
  "#.. .#. #.# #.# #.# #.# #.# ..# #.# ##. ..# ..# #.# #.. #.. ..# #.# #.#",
  ".#. .#. #.# #.# ### .#. .#. .#. #.# .#. .#. .#. ### ##. ### .#. ### ###",
  "..# .#. #.# #.# ### #.# .#. #.. #.# .#. #.. ..# ..# ..# #.# .#. #.# ..#",
  "##. .#. ### .#. #.# #.# .#. ### ### ### ### ##. ..# ##. ### .#. ### ##.",
]

// A name that doesn't fit, or that has letters from another alphabet, loses those letters.
pub fn paint_name(edit raster: Raster, face: Face, name: Str, color: Color) {
  letters = text_search.fold(name).first_bytes(24)
  (width, height, columns) = (face.first.length(), face.second.length(), F64(letters.size * 4 - 1))
  size = min(0.55 * height / 5.0, 0.9 * width / columns)
  (across, up) = (face.first.times(size / width), face.second.times(size / height))

  // The letters stand a little out from the face, so that it doesn't cover them.
  middle = face.corner
    .plus(face.first.plus(face.second).times(0.5))
    .plus(across.cross(up).times(0.3 / (size * size)))
  start = middle.minus(across.times(columns / 2.0)).plus(up.times(1.5))
  for place, letter in letters.bytes {
    index = alphabet.bytes.find(letter) else continue
    for row in 0..5 {
      for column in 0..3 {
        if font[index / 18 * 5 + row][index % 18 * 4 + column] != '#' { continue }
        corner = start.plus(across.times(F64(place * 4 + column))).minus(up.times(F64(row)))

        // A square that's this near could fill the view, and hide its board or the court.
        if corner.minus(raster.camera.eye).length() < 3.0 * size { continue }
        raster.fill(Face { corner, first: across, second: up }.corners(), color, :solid)
      }
    }
  }
}
