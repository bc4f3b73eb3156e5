// Small animations and times that several modules' tests share.
import ./animation { Animation, Frame, Shape }

pub fn at(ms: Int) -> MonotonicTime { MonotonicTime.distant_past() + Duration.from_ms(ms) }

// Takes a word for each frame, with a letter for the tile in each cell, as in "ab ab cd". Every
// byte of a tile's pixels is its letter, and "a" is tile 0.
pub fn lettered(words: Str, tile_side: animation.Side = 1) -> Frozen<Animation> {
  frames = words.words().map(word => {
    Frame.of(word.bytes.map(letter => Size(letter - 'a')), 1)
      else panic("there are only 26 letters")
  })

  shape = Shape {
    tile_width: tile_side,
    tile_height: tile_side,
    columns: frames[0].cells.size,
    rows: 1,
  }

  tiles = List.filled_by(26, tile => List.filled(shape.tile_bytes(), 'a' + u8(tile)))
  Frozen.of(Animation.new(shape, tiles, frames))
}
