// An animation: its tiles, and the frames that are laid out from them.

// These two keep every packet within one unfragmented datagram.
pub const max_tile_pixels = 400
pub const max_cells = 1200

pub const max_slots = 256  // A layout names each slot in one byte.

pub type Side = Int where 1 <= it <= max_cells
pub type Beats = u16 where it >= 1  // A beat lasts for one frame at the chosen speed.
pub type TileId = Size              // A position in an animation's `tiles`.
pub type Pixels = List<u8>          // Red, green and blue for each pixel, row by row.

pub data Shape { tile_width: Side, tile_height: Side, columns: Side, rows: Side }
  where tile_width * tile_height <= max_tile_pixels, columns * rows <= max_cells

pub fn Shape.tile_bytes(self) -> Int { 3 * @tile_width * @tile_height }

pub fn Shape.cell_count(self) -> Int { @columns * @rows }

// `tiles` lists each of the frame's tiles once, and each cell is a position in that list.
pub data Frame { tiles: List<TileId>, cells: List<u8>, beats: Beats }
  where tiles.size <= max_slots, every cell in cells { cell < tiles.size }

// Takes the tile in each cell. Returns none if there are more different ones than any panel holds.
pub fn Frame.of(cell_tiles: [TileId], beats: Beats) -> Frame? {
  claim if result is some(frame) {
    frame.beats == beats
      and frame.cells.size == cell_tiles.size
      and every cell, tile in cell_tiles { frame.tiles[frame.cells[cell]] == tile }
  }

  var tiles = List<TileId>(), cells = List<u8>()
  for tile in cell_tiles {
    invariant every cell, position in cells {
      position < tiles.size and tiles[position] == cell_tiles[cell]
    }

    position = tiles.find(tile) else tiles.size
    cells.push(try u8.of(position))
    if position == tiles.size { tiles.push(tile) }
  }

  Frame { tiles, cells, beats }
}

// The frames that repeat are `start..end`. Those before them open a run, and those after close it.
pub data Lap { start: Size, end: Size } where start < end

pub fn Lap.size(self) -> Size { @end - @start }

// The artist's frames and tiles come first. Only `with_dark_frame` adds to them.
pub type Animation {
  pub readonly shape: Shape,
  pub readonly tiles: List<Pixels>,
  pub readonly frames: List<Frame>,
  pub readonly lap: Lap,
  pub readonly file_tile_count: Size,
  pub readonly file_frame_count: Size,
  uses: List<List<Size>>,  // for each tile, the numbers of the frames that use it, in order
}
  claim @lap.end <= @file_frame_count <= @frames.size
  claim if @frames.size > @file_frame_count {
    @frames.size == @file_frame_count + 1
      and is_dark_frame(@frames[@file_frame_count], @tiles, @shape)
  }
  claim @uses.size == @tiles.size
  claim every frame in @frames {
    every tile in frame.tiles { tile < @tiles.size }
  }
  claim every tile, numbers in @uses { lists_uses(numbers, tile, @frames, @frames.size) }

pub spec fn is_black(pixels: [u8], shape: Shape) -> Bool {
  pixels.size == shape.tile_bytes() and every byte in pixels { byte == 0 }
}

// For one beat, every cell of the grid is black.
pub spec fn is_dark_frame(frame: Frame, tiles: [Pixels], shape: Shape) -> Bool {
  frame.beats == 1
    and frame.cells.size == shape.cell_count()
    and every tile in frame.tiles { tile < tiles.size and is_black(tiles[tile], shape) }
}

// `numbers` has just those of the first `count` frames that use the tile.
spec fn lists_uses(numbers: [Size], tile: Int, frames: [Frame], count: Int) -> Bool {
  count <= frames.size
    and (every i in 0..numbers.size {
      every j in 0..i { numbers[j] <= numbers[i] }
    })
    and (every number in numbers { number < count and frames[number].tiles.has(tile) })
    and (every number in 0..count {
      if frames[number].tiles.has(tile) { numbers.has(number) }
    })
}

pub fn Animation.new(
  shape: Shape,
  take tiles: List<Pixels>,
  take frames: List<Frame>,
  lap: Lap,
) -> Animation {
  require lap.end <= frames.size
  require every frame in frames {
    every tile in frame.tiles { tile < tiles.size }
  }

  claim result.shape == shape and result.tiles == old tiles and result.frames == old frames
  claim result.lap == lap and not result.ends_dark()
  claim result.file_frames() == result.frames and result.file_tile_count == result.tiles.size

  var uses = List.filled(tiles.size, List<Size>())
  for number, frame in frames {
    invariant uses.size == tiles.size
    invariant every tile, numbers in uses { lists_uses(numbers, tile, frames, number) }

    for tile in frame.tiles { uses[tile].push(number) }
  }

  Animation {
    shape,
    file_tile_count: tiles.size,
    file_frame_count: frames.size,
    tiles,
    frames,
    lap,
    uses,
  }
}

// Adds a black frame to the closing, so that it's planned, sent and forecast like any other.
pub fn Animation.with_dark_frame(take self) -> Animation {
  require not @ends_dark()

  // The artist's work stays as it was, and a tile is added only if none of its own is black.
  claim result.ends_dark() and result.shape == old @shape and result.lap == old @lap
  claim result.file_frames() == old @frames and result.file_tile_count == old @file_tile_count
  claim result.tiles[..(old @tiles).size] == old @tiles
  claim if (any pixels in old @tiles { is_black(pixels, result.shape) }) {
    result.tiles == old @tiles
  }

  black = List.filled(@shape.tile_bytes(), u8(0))
  tile = @tiles.find(black) else @tiles.size
  if tile == @tiles.size {
    @tiles.push(black)
    @uses.push([])
  }

  @uses[tile].push(@frames.size)
  @frames.push(Frame { tiles: [tile], cells: List.filled(@shape.cell_count(), u8(0)), beats: 1 })
  self
}

pub fn Animation.ends_dark(self) -> Bool { @frames.size > @file_frame_count }

// The artist's frames, which are all but any dark frame.
pub fn Animation.file_frames(self) -> [Frame] { @frames[..@file_frame_count] }

// What staff call a frame.
pub type FrameName = in_file(number: Size) | dark

pub fn Animation.frame_name(self, number: Size) -> FrameName {
  require number < @frames.size

  if number < @file_frame_count { :in_file(number) } else { :dark }
}

// The first frame from `start` on that uses the tile, or the number of frames if none does.
pub spec fn first_use(frames: [Frame], tile: TileId, start: Int) -> Int {
  decreases frames.size - start
  claim result == frames.size
    or (max(start, 0) <= result < frames.size and frames[result].tiles.has(tile))
  claim every number in max(start, 0)..result { not frames[number].tiles.has(tile) }

  if start >= frames.size { return frames.size }
  if start >= 0 and frames[start].tiles.has(tile) { return start }
  first_use(frames, tile, start + 1)
}

pub fn Animation.next_use(self, tile: TileId, start: Size) -> Size {
  claim result == first_use(@frames, tile, start)

  numbers = @uses[tile]
  numbers.get(numbers.partition_point(number => number < start)) else @frames.size
}

// The tiles of a frame, and any others of the frame before it.
pub spec fn tiles_around(frames: [Frame], number: Int) -> [TileId] {
  if not (0 <= number < frames.size) { return [] }
  tiles = frames[number].tiles
  if number == 0 {
    tiles
  } else {
    tiles + frames[number - 1].tiles.filter(tile => not tiles.has(tile))
  }
}

pub spec fn fits(frames: [Frame], slot_count: Int) -> Bool {
  every number in 0..frames.size { tiles_around(frames, number).size <= slot_count }
}
