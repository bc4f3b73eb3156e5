// Stands in for a panel's lights, on a terminal or in a file.
import crc
import ./animation { Pixels, Shape }
import ./panel { Change }

pub const clear = "\u{1b}[2J"

fn color_at(picture: [Pixels], shape: Shape, x: Int, y: Int) -> Text {
  tile = picture[y / shape.tile_height * shape.columns + x / shape.tile_width]
  at = 3 * (y % shape.tile_height * shape.tile_width + x % shape.tile_width)
  "{tile[at]};{tile[at + 1]};{tile[at + 2]}"
}

// Draws from the terminal's top left corner, with two pixels in each character, one above the
// other.
pub fn drawing(picture: [Pixels], shape: Shape) -> Text {
  height = shape.rows * shape.tile_height
  var text = "\u{1b}[H"
  for y in 0..height by 2 {
    for x in 0..shape.columns * shape.tile_width {
      text.add("\u{1b}[38;2;{color_at(picture, shape, x, y)}")
      if y + 1 < height { text.add(";48;2;{color_at(picture, shape, x, y + 1)}") }
      text.add("m▀")
    }

    text.add("\u{1b}[0m\n")
  }

  text
}

// The checksum is the CRC-32 of each cell's pixels in turn.
pub fn summary(picture: [Pixels], change: Change) -> Text {
  var checksum = u32(0)
  for pixels in picture { checksum = crc.crc32(checksum, pixels) }
  lateness = if change.late_by > 0s { " late {change.late_by.round_up(1ms).ms()}ms" } else { "" }
  "frame {change.number} {checksum.hex(8)}{lateness}"
}

test "each pixel is drawn in its place, and an odd last row has nothing below it" {
  shape = Shape { tile_width: 1, tile_height: 3, columns: 2, rows: 1 }
  picture: List<Pixels> = [[1, 0, 0, 2, 0, 0, 3, 0, 0], [0, 0, 4, 0, 0, 5, 0, 0, 6]]
  expect drawing(picture, shape).replace("\u{1b}[", "<").lines() == [
    "<H<38;2;1;0;0;48;2;2;0;0m▀<38;2;0;0;4;48;2;0;0;5m▀<0m",
    "<38;2;3;0;0m▀<38;2;0;0;6m▀<0m",
  ]
}

test summary {
  [], Change { number: 3, late_by: 0s }  => "frame 3 00000000"
  [], Change { number: 3, late_by: 1us } => "frame 3 00000000 late 1ms"
}
