// A run: an animation's opening, its lap some number of times, and its closing. Its frames are
// numbered as if they were written out in one long file, but only the animation's own are stored.
import ./animation { Animation, Frame, Lap, TileId }

const max_beats = 10_000_000  // for a run of several laps

pub type LapCount = Int where it >= 1

pub type Run {
  pub readonly animation: Frozen<Animation>,
  pub readonly lap_count: LapCount,
  pub readonly frame_count: Size,

  // The long file. Claims about playing are stated over this, so they hold across every seam.
  pub readonly frames: ProofOnly<List<Frame>>,
}
  claim @frames == written_out(@animation.frames, @animation.lap, @lap_count)
  claim @frame_count == @frames.size

pub spec fn written_out(frames: [Frame], lap: Lap, lap_count: Int) -> [Frame] {
  if lap.end > frames.size { return [] }
  frames[..lap.start] + repeated(frames[lap.start..lap.end], lap_count) + frames[lap.end..]
}

pub spec fn repeated(frames: [Frame], count: Int) -> [Frame] {
  if count <= 0 { [] } else { repeated(frames, count - 1) + frames }
}

pub data TooManyBeats {}

TooManyBeats is Shown {
  fn text(self) -> LogLine {
    "a run of several laps can't have more than 10,000,000 beats"
  }
}

fn beats_in(frames: [Frame]) -> Int { frames.sum(frame => Int(frame.beats)) }

pub fn Run.new(show: Frozen<Animation>, lap_count: LapCount = 1) -> Run fails TooManyBeats {
  claim if succeeds { result.animation == show and result.lap_count == lap_count }

  lap = show.lap
  repeated_beats = i128(lap_count - 1) * beats_in(show.frames[lap.start..lap.end])
  if lap_count > 1 and repeated_beats + beats_in(show.frames) > max_beats { fail TooManyBeats {} }

  Run {
    animation: show,
    lap_count,
    frame_count: show.frames.size + (lap_count - 1) * lap.size(),
    frames: proof_only(written_out(show.frames, lap, lap_count)),
  }
}

// The opening is part of the first lap, and the closing is part of the last.
pub fn Run.seams_before(self, number: Size) -> Size {
  lap = @animation.lap
  if number < lap.end { 0 } else { min((number - lap.start) / lap.size(), @lap_count - 1) }
}

// Returns where a frame of the run is in the animation's file.
pub fn Run.file_number(self, number: Size) -> Size {
  number - @seams_before(number) * @animation.lap.size()
}

pub fn Run.frame(self, number: Size) -> read Frame {
  claim number < @frames.size and result == @frames[number]

  @animation.frames[@file_number(number)]
}

// Looks through the rest of this lap, then the next lap if there is one, and then the closing.
pub fn Run.next_use(self, tile: TileId, start: Size) -> Size {
  claim result == animation.first_use(@frames, tile, start)

  lap = @animation.lap
  seams = @seams_before(start)
  in_file = @animation.next_use(tile, start - seams * lap.size())
  if in_file < lap.end or seams == @lap_count - 1 { return in_file + seams * lap.size() }

  in_next_lap = @animation.next_use(tile, lap.start)
  if in_next_lap < lap.end { return in_next_lap + (seams + 1) * lap.size() }
  in_file + (@lap_count - 1) * lap.size()
}
