// Small animations, links and times that several modules' tests share.
import random
import ./animation { Animation, Beats, Frame, Lap, Shape, Side }
import ./link { Link }
import ./setup { Setup }
import ./wire { Fps }

pub fn at(ms: Int) -> MonotonicTime { MonotonicTime.distant_past() + Duration.from_ms(ms) }

pub const lan = Link { speed: 1_000_000, round_trip: 10ms }

// Takes a word for each frame, with a letter for the tile in each cell, as in "ab ab cd". Every
// byte of a tile's pixels is its letter, and "a" is tile 0. With no `lap`, all the frames repeat.
pub fn lettered(words: Str, tile_side: Side = 1, lap: Lap? = none) -> Frozen<Animation> {
  frames = words.words().map(word => {
    Frame.of(word.bytes.map(letter => Size(letter - 'a')), 1)
      else panic("there are only 26 letters")
  })

  shape = Shape {
    tile_width: tile_side,
    tile_height: tile_side,
    columns: frames[0].cells.size,
    rows: 1,
  }

  tiles = List.filled_by(26, tile => List.filled(shape.tile_bytes(), 'a' + u8(tile)))
  Frozen.of(Animation.new(shape, tiles, frames, lap else Lap { start: 0, end: frames.size }))
}

// With two slots, each new tile is 136.56 ms behind the frame before (see rehearsal.tests), or
// 5.28 ms more after a late frame, whose receipt holds up the report. Warming up takes two tiles
// (202.08 ms), a receipt (15.36), a layout and its receipt (20.48), and the start (9.64).
pub fn two_slots(words: Str, fps: Fps) -> Setup {
  Setup.new(lettered(words, 20), 2, Link { speed: 100_000, round_trip: 10ms }, fps)
}

// A row of cells that scrolls by `step` in each frame. No tile comes back once it has left, so each
// is loaded exactly once.
pub fn scrolling(
  frame_count: Size,
  columns: Side,
  step: Size,
  tile_side: Side,
) -> Frozen<Animation> {
  frames = List.filled_by(frame_count, number => {
    Frame.of(List.filled_by(columns, cell => Size(number * step + cell)), 1)
      else panic("the row is too long")
  })

  shape = Shape { tile_width: tile_side, tile_height: tile_side, columns, rows: 1 }
  tiles = List.filled_by((frame_count - 1) * step + columns, tile => {
    List.filled(shape.tile_bytes(), u8(tile % 256))
  })

  Frozen.of(Animation.new(shape, tiles, frames, Lap { start: 0, end: frame_count }))
}

// Draws a word for each frame, to give to `lettered`.
pub fn drawn_words(
  edit rng: random.Rng,
  count: Size,
  cells: Size = 2,
  tile_count: Int = 9,
) -> List<Text> {
  List.filled_by(count, _ => {
    List.filled_by(cells, _ => "{Char('a' + u8(rng.below(tile_count)))}").join("")
  })
}

// Up to a dozen frames of two cells and a few beats, any stretch of which may be the lap.
pub fn drawn_pattern(edit rng: random.Rng) -> Frozen<Animation> {
  frame_count = rng.between(1, 12)
  words = drawn_words(edit rng, frame_count)
  animation = lettered(words.join(" "), tile_side: rng.between(1, 20))
  frames = animation.frames.map(frame => Frame { ..frame, beats: Beats(1 << rng.below(5)) })
  start = rng.below(frames.size)
  lap = Lap { start, end: rng.between(start + 1, frames.size) }
  Frozen.of(Animation.new(animation.shape, animation.tiles, frames, lap))
}

pub fn ending_dark(animation: Animation) -> Frozen<Animation> {
  Frozen.of(animation.with_dark_frame())
}

// Adds a black tile and a black frame, as staff used to. This shares nothing with
// `with_dark_frame`.
pub fn blacked_out_by_hand(animation: Animation) -> Frozen<Animation> {
  black = animation.tiles[0].map(_ => u8(0))
  frame = Frame.of(animation.frames[0].cells.map(_ => animation.tiles.size), 1)
    else panic("it has one tile")
  Frozen.of(
    Animation.new(
      animation.shape,
      animation.tiles + [black],
      animation.frames + [frame],
      animation.lap,
    )
  )
}

// Writes out every lap, as staff used to. This shares nothing with laps.stet.
pub fn long_file(animation: Animation, lap_count: Int) -> Frozen<Animation> {
  var frames = copy animation.frames[..animation.lap.start]
  for _ in 0..lap_count {
    frames.extend(animation.frames[animation.lap.start..animation.lap.end])
  }

  frames.extend(animation.frames[animation.lap.end..])
  Frozen.of(Animation.new(animation.shape, animation.tiles, frames, Lap {
    start: 0,
    end: frames.size,
  }))
}
