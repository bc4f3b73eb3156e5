// Tells staff which passages would outrun the link, by rehearsing the whole animation.
import ./rehearsal { Rehearsal }
import ./setup { Setup }
import ./wire { Fps }

// Late frames that are due this close together are one passage.
const max_gap = 1s

// The times are those at which its first and last frames are due, if nothing is late.
pub data Passage {
  first_frame: Size,
  last_frame: Size,
  starts_at: Duration,
  ends_at: Duration,
  late_frames: Size,
  delay: Duration,
}

pub data Forecast {
  warm_up: Duration,  // from a panel's joining until its first frame
  length: Duration,
  load_count: Int,
  passages: List<Passage>,
}

fn add_late_frame(edit passages: List<Passage>, frame: Size, due_at: Duration, delay: Duration) {
  if edit passages.last() is some(passage) and due_at - passage.ends_at <= max_gap {
    passage.last_frame = frame
    passage.ends_at = due_at
    passage.late_frames += 1
    passage.delay += delay
    return
  }

  passages.push(Passage {
    first_frame: frame,
    last_frame: frame,
    starts_at: due_at,
    ends_at: due_at,
    late_frames: 1,
    delay,
  })
}

pub fn Forecast.of(setup: Setup) -> Forecast {
  var rehearsal = Rehearsal.new(setup), warm_up = 0s, beats = 0, passages = List<Passage>()
  while rehearsal.next_frame() is some(change) {
    if change.number == 0 { warm_up = rehearsal.elapsed() }
    if change.late_by > 0s {
      add_late_frame(edit passages, change.number, 1s * beats / setup.fps, change.late_by)
    }

    beats += setup.show.frames[change.number].beats
  }

  Forecast { warm_up, length: 1s * beats / setup.fps, load_count: rehearsal.load_count(), passages }
}

fn keeps_time_at(take setup: Setup, fps: Fps) -> Bool {
  setup.fps = fps
  var rehearsal = Rehearsal.new(setup)
  while rehearsal.next_frame() is some(change) {
    if change.late_by > 0s { return false }
  }

  true
}

// For a setup that's too fast, finds a speed that keeps time while the next one up doesn't.
pub fn slower_speed(setup: Setup) -> Fps? {
  var good = 0, bad = Int(setup.fps)
  while bad - good > 1 {
    fps = (good + bad) / 2
    if keeps_time_at(setup, fps) { good = fps } else { bad = fps }
  }

  Fps.of(good)
}

fn clock_text(time: Duration) -> Text {
  "{time.seconds() / 60}:{(time.seconds() % 60).zero_pad(2)}.{(time.ms() % 1000).zero_pad(3)}"
}

// This rounds up, so that no delay is shown as zero.
fn delay_text(delay: Duration) -> Text { "{delay.round_up(1ms).ms().with_commas()} ms" }

fn Passage.line(self) -> Text {
  if @late_frames == 1 {
    return "frame {@first_frame} at {clock_text(@starts_at)}: late by {delay_text(@delay)}"
  }

  "frames {@first_frame} to {@last_frame} at {clock_text(@starts_at)} to {clock_text(@ends_at)}: "
    + "{@late_frames} late, by {delay_text(@delay)} in all"
}

pub fn Forecast.lines(self, setup: Setup) -> List<Text> {
  show = setup.show
  verdict = match @passages.size {
    0 => "Every frame is on time."
    else => "{@passages.size.with_noun("passage", "passages")} would outrun the link:"
  }

  summary: List<Text> = [
    "{show.frames.size.with_noun("frame", "frames")} and {show.tiles.size.with_noun("tile", "tiles")}, lasting {clock_text(@length)} at {setup.fps} fps.",
    "It needs {show.slots_needed()} of the {setup.slot_count} slots, makes {@load_count.with_noun("load", "loads")}, and starts after {delay_text(@warm_up)}.",
    verdict,
  ]
  summary + @passages.map(passage => "  {passage.line()}")
}
