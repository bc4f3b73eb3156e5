// A run: an animation's opening, its lap some number of times, and its closing. Its frames are
// numbered as if they were written out in one long file, but only the animation's own are stored.
import ./animation { Animation, Frame, Lap, TileId }
import ./wire { Fps }

const max_beats = 10_000_000  // for a run of several laps

pub type LapCount = Int where it >= 1

// How long staff ask a run to be.
pub type Length = laps(LapCount) | at_least(Duration)

pub type Run {
  pub readonly animation: Frozen<Animation>,
  pub readonly lap_count: LapCount,
  pub readonly frame_count: Size,

  // The long file. Claims about playing are stated over this, so they hold across every seam.
  pub readonly frames: ProofOnly<List<Frame>>,
}
  claim @frames == written_out(@animation.frames, @animation.lap, @lap_count)
  claim @frame_count == @frames.size

pub spec fn written_out(frames: [Frame], lap: Lap, lap_count: Int) -> [Frame] {
  if lap.end > frames.size { return [] }
  frames[..lap.start] + repeated(frames[lap.start..lap.end], lap_count) + frames[lap.end..]
}

pub spec fn repeated(frames: [Frame], count: Int) -> [Frame] {
  if count <= 0 { [] } else { repeated(frames, count - 1) + frames }
}

// The beats of the opening, every lap and the closing.
pub spec fn run_beats(show: Animation, lap_count: Int) -> Int {
  written_out(show.frames, show.lap, lap_count).sum(frame => Int(frame.beats))
}

pub spec fn is_short_enough(show: Animation, lap_count: Int) -> Bool {
  lap_count == 1 or run_beats(show, lap_count) <= 10_000_000
}

pub data TooManyBeats {}

TooManyBeats is Shown {
  fn text(self) -> LogLine {
    "a run of several laps can't have more than 10,000,000 beats"
  }
}

fn beats_in(frames: [Frame]) -> Int { frames.sum(frame => Int(frame.beats)) }

// For a time, returns the fewest whole laps with which the run lasts that long.
pub fn Length.lap_count(self, show: Animation, fps: Fps) -> LapCount {
  claim match self {
    :laps(count) => result == count
    :at_least(time) => lasts(run_beats(show, result), fps, time)
      and every fewer in 1..result { not lasts(run_beats(show, fewer), fps, time) }
  }

  match self {
    :laps(count) => count
    :at_least(time) => {
      missing_beats =
        Int((i128(time.micros()) * fps + 999_999).floor_div(1_000_000)) - beats_in(show.frames)
      1 + max(missing_beats, 0).ceil_div(beats_in(show.frames[show.lap.start..show.lap.end]))
    }
  }
}

spec fn lasts(beats: Int, fps: Int, time: Duration) -> Bool {
  beats * 1_000_000 >= time.micros() * fps
}

pub fn Run.new(show: Frozen<Animation>, lap_count: LapCount = 1) -> Run fails TooManyBeats {
  claim succeeds == is_short_enough(show, lap_count)
  claim if succeeds { result.animation == show and result.lap_count == lap_count }

  lap = show.lap
  repeated_beats = i128(lap_count - 1) * beats_in(show.frames[lap.start..lap.end])
  if lap_count > 1 and repeated_beats + beats_in(show.frames) > max_beats { fail TooManyBeats {} }

  Run {
    animation: show,
    lap_count,
    frame_count: show.frames.size + (lap_count - 1) * lap.size(),
    frames: proof_only(written_out(show.frames, lap, lap_count)),
  }
}

// The opening is part of the first lap, and the closing is part of the last.
pub fn Run.seams_before(self, number: Size) -> Size {
  lap = @animation.lap
  if number < lap.end { 0 } else { min((number - lap.start) / lap.size(), @lap_count - 1) }
}

// Returns where a frame of the run is in the animation's file.
pub fn Run.file_number(self, number: Size) -> Size {
  number - @seams_before(number) * @animation.lap.size()
}

pub fn Run.frame(self, number: Size) -> read Frame {
  claim number < @frames.size and result == @frames[number]

  @animation.frames[@file_number(number)]
}

// Looks through the rest of this lap, then the next lap if there is one, and then the closing. The
// planner spends most of its time here, and is a tenth slower if this isn't inline.
pub inline fn Run.next_use(self, tile: TileId, start: Size) -> Size {
  claim result == animation.first_use(@frames, tile, start)

  lap = @animation.lap
  seams = @seams_before(start)
  in_file = @animation.next_use(tile, start - seams * lap.size())
  if in_file < lap.end or seams == @lap_count - 1 { return in_file + seams * lap.size() }

  in_next_lap = @animation.next_use(tile, lap.start)
  if in_next_lap < lap.end { return in_next_lap + (seams + 1) * lap.size() }
  in_file + (@lap_count - 1) * lap.size()
}

// A frame stays on screen while the next one's tiles are loaded, so the two have to fit together.
pub fn Run.slots_needed_for(self, number: Size) -> Int {
  claim result == animation.tiles_around(@frames, number).size

  tiles = @frame(number).tiles
  if number == 0 { return tiles.size }
  tiles.size + @frame(number - 1).tiles.count(tile => not tiles.has(tile))
}

// Returns the first of the frames that need the most slots.
pub fn Run.fullest_frame(self) -> Size {
  claim result < @frames.size
  claim animation.fits(@frames, animation.tiles_around(@frames, result).size)

  lap = @animation.lap
  closing_start = @frame_count - (@animation.frames.size - lap.end)
  var fullest = 0, most = @slots_needed_for(0), number = 0
  while number < @frame_count {
    needed = @slots_needed_for(number)
    if needed > most {
      fullest = number
      most = needed
    }

    // After the first seam, the laps have no neighbors that haven't been seen.
    number = if number == lap.end { max(number + 1, closing_start) } else { number + 1 }
  }

  fullest
}

pub fn Run.slots_needed(self) -> Int { @slots_needed_for(@fullest_frame()) }
