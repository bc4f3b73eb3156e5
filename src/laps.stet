// A run: an animation's opening, its lap some number of times, and its closing. Its frames are
// numbered as if they were written out in one long file, but only the animation's own are stored.
import ./animation { Animation, Frame, Lap, TileId, first_use, fits, is_dark_frame, tiles_around }
import ./wire { Fps }

const max_beats = 10_000_000  // for a run of several laps

pub type LapCount = Int where it >= 1

// How long staff ask a run to be.
pub type Length = laps(LapCount) | at_least(Duration)

pub type Run {
  pub readonly animation: Frozen<Animation>,
  pub readonly lap_count: LapCount,
  pub readonly frame_count: Size,

  // The long file. Claims about playing are stated over this, so they hold across every seam.
  pub readonly frames: ProofOnly<List<Frame>>,
}
  claim @frames == written_out(@animation.frames, @animation.lap, @lap_count)
  claim @frame_count == @frames.size
  claim @frame_count == @animation.frames.size + (@lap_count - 1) * @animation.lap.size()

pub spec fn written_out(frames: [Frame], lap: Lap, lap_count: Int) -> [Frame] {
  if lap.end > frames.size { return [] }
  frames[..lap.start] + repeated(frames[lap.start..lap.end], lap_count) + frames[lap.end..]
}

pub spec fn repeated(frames: [Frame], count: Int) -> [Frame] {
  claim result.size == max(count, 0) * frames.size

  if count <= 0 { [] } else { repeated(frames, count - 1) + frames }
}

// The beats of the opening, every lap and the closing. The dark frame's isn't among them.
pub spec fn run_beats(animation: Animation, lap_count: Int) -> Int {
  beats_of(written_out(animation.file_frames(), animation.lap, lap_count))
}

spec fn beats_of(frames: [Frame]) -> Int { frames.sum(frame => Int(frame.beats)) }

pub spec fn is_short_enough(animation: Animation, lap_count: Int) -> Bool {
  lap_count == 1 or run_beats(animation, lap_count) <= 10_000_000
}

pub data TooManyBeats {}

TooManyBeats is Shown {
  fn text(self) -> LogLine {
    "a run of several laps can't have more than 10,000,000 beats"
  }
}

fn beats_in(frames: [Frame]) -> Int { frames.sum(frame => Int(frame.beats)) }

fn beats_in_lap(animation: Animation) -> Int {
  beats_in(animation.frames[animation.lap.start..animation.lap.end])
}

// Staff may ask for so many laps that an Int couldn't count their beats.
fn count_beats(animation: Animation, lap_count: LapCount) -> i128 {
  claim result == run_beats(animation, lap_count)

  proof beats_add_up(animation, lap_count)
  i128(lap_count - 1) * beats_in_lap(animation) + beats_in(animation.file_frames())
}

// For a time, returns the fewest whole laps with which the run lasts that long.
pub fn Length.lap_count(self, animation: Animation, fps: Fps) -> LapCount {
  claim match self {
    :laps(count) => result == count
    :at_least(time) => lasts(run_beats(animation, result), fps, time)
      and every fewer in 1..result { not lasts(run_beats(animation, fewer), fps, time) }
  }

  prove every count: LapCount {
    run_beats(animation, count)
      == beats_of(animation.file_frames())
        + (count - 1) * beats_of(animation.frames[animation.lap.start..animation.lap.end])
  } by {
    beats_add_up(animation, count)
  }

  match self {
    :laps(count) => count
    :at_least(time) => {
      wanted_beats = (i128(time.micros()) * fps + 999_999).floor_div(1_000_000)
      missing_beats = Int(wanted_beats - count_beats(animation, 1))
      1 + max(missing_beats, 0).ceil_div(beats_in_lap(animation))
    }
  }
}

spec fn lasts(beats: Int, fps: Int, time: Duration) -> Bool {
  beats * 1_000_000 >= time.micros() * fps
}

pub fn Run.new(animation: Frozen<Animation>, lap_count: LapCount = 1) -> Run fails TooManyBeats {
  claim succeeds == is_short_enough(animation, lap_count)
  claim if succeeds {
    result.animation == animation and result.lap_count == lap_count
  }

  if lap_count > 1 and count_beats(animation, lap_count) > max_beats { fail TooManyBeats {} }

  lap = animation.lap
  Run {
    animation,
    lap_count,
    frame_count: animation.frames.size + (lap_count - 1) * lap.size(),
    frames: proof_only(written_out(animation.frames, lap, lap_count)),
  }
}

// The length of the artist's run, which is what staff ask for and are told.
pub fn Run.beats(self) -> Int {
  claim result == run_beats(@animation, @lap_count)

  Int(count_beats(@animation, @lap_count))
}

// Whether a frame of the file is played after just this many seams. The opening is part of the
// first lap, and the closing is part of the last.
pub spec fn Run.plays(self, in_file: Int, seams: Int) -> Bool {
  0 <= seams < @lap_count
    and in_file >= (if seams == 0 { 0 } else { @animation.lap.start })
    and (in_file < @animation.lap.end or seams == @lap_count - 1)
}

pub fn Run.seams_before(self, number: Size) -> Size {
  claim never panics
  claim @plays(number - result * @animation.lap.size(), result)

  lap = @animation.lap
  if number < lap.end { 0 } else { min((number - lap.start) / lap.size(), @lap_count - 1) }
}

// Returns where a frame of the run is in the animation's file. The dark frame is one past its last.
pub fn Run.file_number(self, number: Size) -> Size {
  claim never panics
  claim (number < @frames.size) == (result < @animation.frames.size)
  claim if number < @frames.size { @frames[number] == @animation.frames[result] }

  proof is_written_at(
    self,
    number - @seams_before(number) * @animation.lap.size(),
    @seams_before(number),
  )
  number - @seams_before(number) * @animation.lap.size()
}

pub fn Run.frame(self, number: Size) -> read Frame {
  claim number < @frames.size and result == @frames[number]

  @animation.frames[@file_number(number)]
}

// Looks through the rest of this lap, then the next lap if there is one, and then the closing. The
// planner spends most of its time here, and is a tenth slower if this isn't inline.
pub inline fn Run.next_use(self, tile: TileId, start: Size) -> Size {
  claim result == first_use(@frames, tile, start)

  lap = @animation.lap
  seams = @seams_before(start)
  in_file = @animation.next_use(tile, start - seams * lap.size())
  proof skips(self, tile, seams, start - seams * lap.size(), in_file)
  proof is_written_at(self, in_file, seams)
  if in_file < lap.end or seams == @lap_count - 1 { return in_file + seams * lap.size() }

  in_next_lap = @animation.next_use(tile, lap.start)
  proof skips(self, tile, seams + 1, lap.start, in_next_lap)
  proof is_written_at(self, in_next_lap, seams + 1)
  if in_next_lap < lap.end { return in_next_lap + (seams + 1) * lap.size() }

  proof skips_laps(self, tile)
  in_file + (@lap_count - 1) * lap.size()
}

// A frame stays on screen while the next one's tiles are loaded, so the two have to fit together.
pub fn Run.slots_needed_for(self, number: Size) -> Int {
  claim result == tiles_around(@frames, number).size

  tiles = @frame(number).tiles
  if number == 0 { return tiles.size }
  tiles.size + @frame(number - 1).tiles.count(tile => not tiles.has(tile))
}

// Returns the first of the frames that need the most slots.
pub fn Run.fullest_frame(self) -> Size {
  claim result < @frames.size
  claim fits(@frames, tiles_around(@frames, result).size)
  claim every earlier in 0..result {
    tiles_around(@frames, earlier).size < tiles_around(@frames, result).size
  }

  lap = @animation.lap
  closing_start = @frame_count - (@animation.frames.size - lap.end)
  var fullest = 0, most = @slots_needed_for(0), number = 0
  while number < @frame_count {
    invariant 0 <= fullest < @frame_count and most == tiles_around(@frames, fullest).size
    invariant every earlier in 0..min(number, @frame_count) {
      tiles_around(@frames, earlier).size <= most
    }

    needed = @slots_needed_for(number)
    if needed > most {
      fullest = number
      most = needed
    }

    proof repeats_its_neighbors(self, most)

    // After the first seam, the laps have no neighbors that haven't been seen.
    number = if number == lap.end { max(number + 1, closing_start) } else { number + 1 }
  }

  fullest
}

pub fn Run.slots_needed(self) -> Int { @slots_needed_for(@fullest_frame()) }

// Rule 9. A run that ends dark is the artist's run, whole, and then one dark frame.
pub proof fn goes_dark_only_at_the_end(run: Run) {
  require run.animation.ends_dark()

  spec animation = run.animation
  spec last = run.frames.size - 1
  claim last >= 0
    and run.frames[..last] == written_out(animation.file_frames(), animation.lap, run.lap_count)
  claim is_dark_frame(run.frames[last], animation.tiles, animation.shape)
}

proof fn beats_add_up(animation: Animation, lap_count: Int) {
  require lap_count >= 1

  spec lap = animation.frames[animation.lap.start..animation.lap.end]
  claim run_beats(animation, lap_count)
    == beats_of(animation.file_frames()) + (lap_count - 1) * beats_of(lap)
}

proof fn is_repeated_at(frames: [Frame], count: Int, position: Int, round: Int) {
  require 0 <= position < frames.size and 0 <= round < count
  claim 0 <= position + round * frames.size < repeated(frames, count).size
  claim repeated(frames, count)[position + round * frames.size] == frames[position]

  if round < count - 1 { is_repeated_at(frames, count - 1, position, round) }
}

// Each seam puts a frame of the file one lap further on in the long file.
proof fn is_written_at(run: Run, in_file: Int, seams: Int) {
  spec file = run.animation.frames
  spec lap = run.animation.lap
  spec number = in_file + seams * lap.size()
  claim if run.plays(in_file, seams) {
    if in_file < file.size {
      0 <= number < run.frames.size and run.frames[number] == file[in_file]
    } else {
      number >= run.frames.size
    }
  }

  if run.plays(in_file, seams) and lap.start <= in_file < lap.end {
    is_repeated_at(file[lap.start..lap.end], run.lap_count, in_file - lap.start, seams)
  }
}

spec fn is_unused(frames: [Frame], tile: TileId, start: Int, end: Int) -> Bool {
  every number in max(start, 0)..min(end, frames.size) { not frames[number].tiles.has(tile) }
}

// A tile that a stretch of the file doesn't use isn't used by that stretch in any one lap.
proof fn skips(run: Run, tile: TileId, seams: Int, start: Int, end: Int) {
  require run.plays(start, seams) and is_unused(run.animation.frames, tile, start, end)

  spec offset = seams * run.animation.lap.size()
  spec stop = if seams == run.lap_count - 1 { end } else { min(end, run.animation.lap.end) }
  claim is_unused(run.frames, tile, start + offset, stop + offset)

  prove every number in max(start + offset, 0)..min(stop + offset, run.frames.size) {
    not run.frames[number].tiles.has(tile)
  } by {
    is_written_at(run, number - offset, seams)
  }
}

proof fn skips_laps(run: Run, tile: TileId) {
  spec lap = run.animation.lap

  require is_unused(run.animation.frames, tile, lap.start, lap.end)

  spec end = lap.end + (run.lap_count - 1) * lap.size()
  claim is_unused(run.frames, tile, lap.start, end)
}

// If the frames up to the one after the first seam fit, so do those of every later lap.
proof fn repeats_its_neighbors(run: Run, most: Int) {
  spec lap = run.animation.lap
  spec end = lap.end + (run.lap_count - 1) * lap.size()
  claim if (every number in 0..lap.end + 1 { tiles_around(run.frames, number).size <= most }) {
    every number in 0..end { tiles_around(run.frames, number).size <= most }
  }

  prove every number in lap.end + 1..end {
    any twin in 0..lap.end + 1 {
      tiles_around(run.frames, number) == tiles_around(run.frames, twin)
    }
  } by {
    spec seams = run.seams_before(number)
    spec in_file = run.file_number(number)
    is_written_at(run, in_file, 0)
    if in_file == lap.start {
      is_written_at(run, lap.end - 1, seams - 1)
      is_written_at(run, lap.end - 1, 0)
      is_written_at(run, lap.start, 1)
      prove tiles_around(run.frames, number) == tiles_around(run.frames, lap.end)
    } else {
      is_written_at(run, in_file - 1, seams)
      is_written_at(run, in_file - 1, 0)
      prove tiles_around(run.frames, number) == tiles_around(run.frames, in_file)
    }
  }
}
