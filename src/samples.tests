// Small animations and times that several modules' tests share.
import ./animation { Animation, Frame, Lap, Shape }

pub fn at(ms: Int) -> MonotonicTime { MonotonicTime.distant_past() + Duration.from_ms(ms) }

// Takes a word for each frame, with a letter for the tile in each cell, as in "ab ab cd". Every
// byte of a tile's pixels is its letter, and "a" is tile 0. With no `lap`, all the frames repeat.
pub fn lettered(words: Str, tile_side: animation.Side = 1, lap: Lap? = none) -> Frozen<Animation> {
  frames = words.words().map(word => {
    Frame.of(word.bytes.map(letter => Size(letter - 'a')), 1)
      else panic("there are only 26 letters")
  })

  shape = Shape {
    tile_width: tile_side,
    tile_height: tile_side,
    columns: frames[0].cells.size,
    rows: 1,
  }

  tiles = List.filled_by(26, tile => List.filled(shape.tile_bytes(), 'a' + u8(tile)))
  Frozen.of(Animation.new(shape, tiles, frames, lap else Lap { start: 0, end: frames.size }))
}

// A row of cells that scrolls by `step` in each frame. No tile comes back once it has left, so each
// is loaded exactly once.
pub fn scrolling(
  frame_count: Size,
  columns: animation.Side,
  step: Size,
  tile_side: animation.Side,
) -> Frozen<Animation> {
  frames = List.filled_by(frame_count, number => {
    Frame.of(List.filled_by(columns, cell => Size(number * step + cell)), 1)
      else panic("the row is too long")
  })

  shape = Shape { tile_width: tile_side, tile_height: tile_side, columns, rows: 1 }
  pixels = List.filled(shape.tile_bytes(), u8(0))
  tiles = List.filled((frame_count - 1) * step + columns, pixels)
  Frozen.of(Animation.new(shape, tiles, frames, Lap { start: 0, end: frame_count }))
}
