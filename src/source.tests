import random
import ./laps { Run }

const header = "tile-size 2 1\ngrid 2 1\ncolor . 000000\ncolor # ff8000\ntile a\n#.\n"

fn mistake_in(text: Str) -> (Int, Problem)? {
  _ = parse(text) catch e { return (e.line_number, e.problem) }
  none
}

test "an animation is read with its colors, tiles and beats" {
  animation = parse("# Two tiles\n\n{header}tile b\r\n  .#\n# Then\nframe\na a\nframe 30\nb  a\n")
  expect animation.shape == Shape { tile_width: 2, tile_height: 1, columns: 2, rows: 1 }
  expect animation.tiles == [[255, 128, 0, 0, 0, 0], [0, 0, 0, 255, 128, 0]]
  expect animation.frames == [
    Frame { tiles: [0], cells: [0, 0], beats: 1 },
    Frame { tiles: [1, 0], cells: [0, 1], beats: 30 },
  ]
}

test "tiles that look the same share a slot" {
  animation = parse("{header}tile twin\n#.\nframe\na twin\n")
  expect animation.tiles.size == 1 and Run.new(Frozen.of(animation)).slots_needed() == 1
}

test "the dark frame uses the file's black tile, and adds one only if there's none" {
  (row, tile_count, black) = each(("..", 3, 1), (".#", 4, 3))
  animation = parse("{header}tile b\n{row}\ntile c\n##\nframe\na c\n").with_dark_frame()
  expect animation.tiles.size == tile_count and animation.tiles[black] == [0, 0, 0, 0, 0, 0]
  expect animation.frames[1..] == [Frame { tiles: [black], cells: [0, 0], beats: 1 }]
  expect animation.file_tile_count == 3 and animation.file_frames() == animation.frames[..1]
}

test "neighboring frames need their slots together" {
  text = "{header}tile b\n..\ntile c\n##\nframe\na b\nframe\nb c\nframe\nc c\n"
  run = Run.new(Frozen.of(parse(text)))
  expect List.filled_by(3, number => run.slots_needed_for(number)) == [2, 3, 2]
  expect run.slots_needed() == 3
}

test mistake_in {
  ""                            => (1, :bad_tile_size)
  "grid 2 2"                    => (1, :bad_tile_size)
  "tile-size 0 4"               => (1, :bad_tile_size)
  "tile-size 21 20"             => (1, :bad_tile_size)
  "tile-size 20 20\ngrid 40 31" => (2, :bad_grid)
  "tile-size 20 20\ngrid 40 30" => (2, :no_frames)
  "{header}play a"              => (7, :unknown_line)
  "{header}color xy 000000"     => (7, :bad_color)
  "{header}color x 0000"        => (7, :bad_color)
  "{header}color x 00000000"    => (7, :bad_color)
  "{header}color . 111111"      => (7, :defined_twice)
  "{header}tile a\n.."          => (7, :defined_twice)
  "{header}tile b\n..."         => (8, :wrong_width)
  "{header}tile b\n.x"          => (8, :unknown_color)
  "{header}frame"               => (7, :missing_rows)
  "{header}frame\na"            => (8, :wrong_width)
  "{header}frame\na b"          => (8, :unknown_tile)
  "{header}frame 0\na a"        => (7, :bad_beats)
  "{header}frame 65536\na a"    => (7, :bad_beats)
  "{header}frame 65535\na a"    => none
}

// Writes a line for each word, after the header's six. An "f" is a frame, which takes two.
fn marked(words: Str) -> Text {
  header + words.words().map(word => if word == "f" { "frame\na a\n" } else { "{word}\n" }).join("")
}

test "the lap runs from `loop` to `end`, or to the last frame, and with neither it's every frame" {
  (words, start, end) =
    each(("f f f", 0, 3), ("loop f f f end", 0, 3), ("f loop f f", 1, 3), ("f loop f end f", 1, 2))
  animation = parse(marked(words))
  expect animation.frames.size == 3 and animation.lap == Lap { start, end }
}

test "a misplaced `loop` or `end` is a mistake that names its line" {
  (words, line_number, problem) = each(
    ("loop f loop f", 10, Problem.second_loop),
    ("loop f end loop f", 11, :second_loop),
    ("loop f end f end", 13, :second_end),
    ("f end loop f", 9, :end_before_loop),
    ("f loop end f", 10, :empty_lap),
    ("f loop # #", 9, :empty_lap),
    ("loop #", 7, :empty_lap),
  )
  expect mistake_in(marked(words)) == (line_number, problem)
}

test "a row that names a tile called loop or end marks nothing" {
  tiles = "tile-size 1 1\ngrid 1 1\ncolor x 000000\ntile loop\nx\ntile end\nx\n"
  expect parse("{tiles}frame\nend\nframe\nloop\n").lap == Lap { start: 0, end: 2 }
}

test "a frame may have 256 different tiles, and no more" {
  count = each(256, 257)
  var text = "tile-size 9 1\ngrid {count} 1\ncolor 0 000000\ncolor 1 ffffff\n", row = ""
  for tile in 0..count {
    text.add("tile {tile}\n{tile.to_radix(2, 9)}\n")
    row.add("{tile} ")
  }

  expected: (Int, Problem)? = if count == 256 { none } else { (519, :too_many_tiles) }
  expect mistake_in("{text}frame\n{row}") == expected
}

type Pixel = u8 where it <= 2
type Tiles = [[[Pixel; 2]; 2]; 4]
type Cell = u8 where it <= 3
data Drawn { rows: [[Cell; 3]; 2], beats: Beats }
type Frames = List<Drawn> where it.size > 0

test "each cell is read as it was drawn" (tiles: Tiles, frames: Frames) {
  var text = "tile-size 2 2\ngrid 3 2\ncolor 0 000102\ncolor 1 030405\ncolor 2 060708\n"
  for name, rows in tiles {
    text.add("tile t{name}\n")
    for row in rows { text.add("{row[0]}{row[1]}\n") }
  }

  for drawn in frames {
    text.add("frame {drawn.beats}\n")
    for row in drawn.rows { text.add("t{row[0]} t{row[1]} t{row[2]}\n") }
  }

  animation = parse(text)
  expect animation.frames.map(frame => frame.beats) == frames.map(drawn => drawn.beats)
  for number, frame in animation.frames {
    for cell in 0..6 {
      var pixels = List<u8>()
      for row in tiles[frames[number].rows[cell / 3][cell % 3]] {
        for color in row { pixels.extend([3 * color, 3 * color + 1, 3 * color + 2]) }
      }

      expect animation.tiles[frame.tiles[frame.cells[cell]]] == pixels
    }
  }
}

// Draws a line that begins with a #, and is often a row of the tile or of the frame below.
fn drawn_hash_line(edit rng: random.Rng) -> Text {
  pieces: [Str] = ["#", ".", "é", "x", " #", " #.", " a", " x", "\t#"]
  margins: [Str] = ["", "", " ", "\t", "\r"]
  var line = "{margins[rng.below(4)]}#"
  for _ in 0..rng.between(0, 2) { line.add(pieces[rng.below(pieces.size)]) }
  line + margins[rng.below(5)]
}

// What a valid row is comes from trying the line as the block's last row.
test "no valid row straight after a block is taken for a comment, and any other # line is" (
  seed: u32,
) {
  var rng = random.new(seed)
  colors = "tile-size 2 2\ngrid 2 2\ncolor . 000000\ncolor # ffffff\ncolor é ff0000\n"
  above = "{colors}tile #\n##\n##\ntile #.\n#.\n#.\ntile a\n..\n..\n"
  for (start, last_row) in [("tile b\n.#", "é."), ("frame\na a", "a #"), ("frame 9\n# a", "a a")] {
    line = drawn_hash_line(edit rng)
    for below in ["", "\ncolor x 00ff00\ntile x\nxx\nxx"] {
      before = "{above}frame\na a\na a\n{start}\n"
      is_row = mistake_in("{before}{line}") is none
      whole = "{before}{last_row}"
      expect mistake_in("{whole}\n{line}{below}").map(((line_number, _)) => line_number)
        == if is_row { whole.lines().size + 1 } else { none }

      gaps: [Str] = if is_row { ["\n\n", "\n# A note\n"] } else { ["\n\n", "\n"] }
      for gap in gaps {
        expect parse("{whole}{gap}{line}{below}") == parse("{whole}{below}")
      }
    }
  }
}
