// Reads an animation from its text, whose format README.md describes.
import codec
import ./animation { Animation, Beats, Frame, Lap, Pixels, Shape, Side, TileId }

pub table Problem | message: LogLine {
  bad_tile_size   | "expected `tile-size WIDTH HEIGHT`, with 1 to 400 pixels in all"
  bad_grid        | "expected `grid COLUMNS ROWS`, with 1 to 1200 cells in all"
  unknown_line    | "expected `color CHARACTER RRGGBB`, `tile NAME`, `frame [BEATS]`, `loop` or `end`"
  bad_color       | "a color is one character and six hex digits"
  bad_beats       | "a frame lasts for 1 to 65535 beats"
  defined_twice   | "that name is already defined"
  wrong_width     | "this row is too long or too short"
  missing_rows    | "the file ends before the last row"
  extra_row       | "the tile or frame above has a row too many"
  unknown_color   | "this row has a color that isn't defined above"
  unknown_tile    | "this row has a tile that isn't defined above"
  too_many_tiles  | "this frame has more than 256 different tiles"
  no_frames       | "the animation has no frames"
  second_loop     | "there's already a `loop` above"
  second_end      | "there's already an `end` above"
  end_before_loop | "this `end` has no `loop` above it"
  empty_lap       | "the lap has no frames"
}

pub data Mistake { line_number: Size, problem: Problem }

Mistake is Shown {
  fn text(self) -> LogLine { "line {@line_number}: {@problem.message}" }
}

type Lines { all: List<Str>, taken: Size = 0 }

fn Lines.mistake(self, problem: Problem) -> Mistake {
  Mistake { line_number: max(@taken, 1), problem }
}

// A row is taken as it is, since a row of pixels may well begin with a `#`.
fn Lines.next_row(edit self) -> Str {
  row = @all.get(@taken) else fail @mistake(:missing_rows)
  @taken += 1
  row.trim()
}

// Returns all that a block's rows hold, in order. A line straight after them that could be one more
// row is a mistake if it begins with a `#`, since it would pass for a comment.
fn Lines.next_rows<T: Owned>(
  edit self,
  count: Side,
  parse_row: fn(Str) -> List<T> fails Problem,
) -> List<T> {
  var items = List<T>()
  for _ in 0..count {
    row = @next_row()
    items.append(parse_row(row) catch problem { fail @mistake(problem) })
  }

  if @all.get(@taken) is some(line) and is_comment(line) {
    _ = parse_row(line.trim()) catch _ { return items }
    fail Mistake { line_number: @taken + 1, problem: :extra_row }
  }

  items
}

fn is_comment(line: Str) -> Bool { line.trim().starts_with("#") }

// Skips blank lines and comments. Returns no words at the end of the text.
fn Lines.next_words(edit self) -> List<Str> {
  while @all.get(@taken) is some(line) {
    @taken += 1
    if not line.is_blank() and not is_comment(line) { return line.words().list() }
  }

  []
}

fn parse_sides(words: [Str], keyword: Str, max_area: Int) -> (Side, Side)? {
  [first, across, down] = words else return none
  width = try Side.of(try across.parse_digits(10))
  height = try Side.of(try down.parse_digits(10))
  if first == keyword and width * height <= max_area { (width, height) } else { none }
}

fn read_shape(edit lines: Lines) -> Shape {
  (tile_width, tile_height) = parse_sides(
    lines.next_words(),
    "tile-size",
    animation.max_tile_pixels,
  ) else fail lines.mistake(:bad_tile_size)
  (columns, rows) =
    parse_sides(lines.next_words(), "grid", animation.max_cells) else fail lines.mistake(:bad_grid)
  Shape { tile_width, tile_height, columns, rows }
}

fn parse_color(name: Str, digits: Str) -> (Char, Pixels)? {
  [character] = name.char_list() else return none
  color = try codec.from_hex(digits)
  if color.size == 3 { (character, color) } else { none }
}

fn parse_beats(digits: Str) -> Beats? { Beats.of(try u16.of(try digits.parse_digits(10))) }

fn read_tile(edit lines: Lines, shape: Shape, colors: Map<Char, Pixels>) -> Pixels {
  lines.next_rows(shape.tile_height, row => {
    if row.char_count() != shape.tile_width { fail Problem.wrong_width }
    var pixels = List<u8>()
    for character in row.chars {
      pixels.extend(colors.get(character) else fail Problem.unknown_color)
    }

    pixels
  })
}

fn read_frame(edit lines: Lines, shape: Shape, names: Map<Text, TileId>, beats: Beats) -> Frame {
  too_many_tiles = lines.mistake(:too_many_tiles)
  cells = lines.next_rows(shape.rows, row => {
    words = row.words().list()
    if words.size != shape.columns { fail Problem.wrong_width }
    words.map(name => names.get(name) else fail Problem.unknown_tile)
  })

  Frame.of(cells, beats) else fail too_many_tiles
}

// What the `loop` and `end` lines so far have said.
type Marks = unmarked | begun(start: Size, line_number: Size) | ended(Lap)

fn Marks.after_loop(self, frame_count: Size, lines: Lines) -> Marks {
  if self is not :unmarked { fail lines.mistake(:second_loop) }
  :begun(frame_count, lines.taken)
}

fn Marks.after_end(self, frame_count: Size, lines: Lines) -> Marks {
  match self {
    :unmarked => fail lines.mistake(:end_before_loop)
    :begun(start, _) if start < frame_count => :ended(Lap { start, end: frame_count })
    :begun(_, _) => fail lines.mistake(:empty_lap)
    :ended(_) => fail lines.mistake(:second_end)
  }
}

// Returns the lap, once the whole file has been read.
fn Marks.lap(self, frame_count: Size, lines: Lines) -> Lap {
  match self {
    :unmarked if frame_count > 0 => Lap { start: 0, end: frame_count }
    :unmarked => fail lines.mistake(:no_frames)
    :begun(start, _) if start < frame_count => Lap { start, end: frame_count }
    :begun(_, line_number) => fail Mistake { line_number, problem: :empty_lap }
    :ended(lap) => lap
  }
}

pub fn parse(text: Str) -> Animation fails Mistake {
  var lines = Lines { all: text.lines() }
  shape = read_shape(edit lines)

  // Tiles that look the same are one tile, whatever they're called, so they share a slot.
  var ids = Map<Pixels, TileId>(), names = Map<Text, TileId>()
  var colors = Map<Char, Pixels>(), frames = List<Frame>(), marks = Marks.unmarked
  loop {
    match lines.next_words() {
      [] => break
      ["color", name, digits] => {
        (character, color) = parse_color(name, digits) else fail lines.mistake(:bad_color)
        if colors.has(character) { fail lines.mistake(:defined_twice) }
        colors[character] = color
      }
      ["tile", name] => {
        if names.has(name) { fail lines.mistake(:defined_twice) }
        new_id = ids.size
        names[name] = ids.get_or_insert(read_tile(edit lines, shape, colors), new_id)
      }
      ["frame"] => frames.push(read_frame(edit lines, shape, names, 1))
      ["frame", digits] => {
        beats = parse_beats(digits) else fail lines.mistake(:bad_beats)
        frames.push(read_frame(edit lines, shape, names, beats))
      }
      ["loop"] => marks = marks.after_loop(frames.size, lines)
      ["end"] => marks = marks.after_end(frames.size, lines)
      else => fail lines.mistake(:unknown_line)
    }
  }

  lap = marks.lap(frames.size, lines)
  Animation.new(shape, ids.keys(), frames, lap)
}
