// Tells staff which passages would outrun the link, by rehearsing the whole run.
import parallel
import ./laps { Run }
import ./rehearsal { Rehearsal, Timing }
import ./setup { Setup }
import ./wire { Fps }

// Late frames that are due this close together are one passage.
const max_gap = 1s

// The times are those at which its first and last frames are due, if nothing is late.
pub data Passage {
  first_frame: Size,
  last_frame: Size,
  starts_at: Duration,
  ends_at: Duration,
  late_frames: Size,
  delay: Duration,
}

pub data Forecast {
  warm_up: Duration,  // from a panel's joining until its first frame
  length: Duration,
  load_count: Int,
  passages: List<Passage>,
}

fn add_late_frame(edit passages: List<Passage>, frame: Size, due_at: Duration, delay: Duration) {
  if edit passages.last() is some(passage) and due_at - passage.ends_at <= max_gap {
    passage.last_frame = frame
    passage.ends_at = due_at
    passage.late_frames += 1
    passage.delay += delay
    return
  }

  passages.push(Passage {
    first_frame: frame,
    last_frame: frame,
    starts_at: due_at,
    ends_at: due_at,
    late_frames: 1,
    delay,
  })
}

spec fn is_late(frames: [Timing], number: Int) -> Bool {
  0 <= number < frames.size and frames[number].late_by > 0s
}

// The passage runs from one late frame to another, and its times and totals are theirs. A Duration
// stops growing at 2^60 microseconds.
spec fn is_accurate(passage: Passage, frames: [Timing]) -> Bool {
  first = passage.first_frame
  last = passage.last_frame
  if not (first <= last and is_late(frames, first) and is_late(frames, last)) { return false }

  within = frames[first..last + 1]
  passage.starts_at == frames[first].due_at
    and passage.ends_at == frames[last].due_at
    and passage.late_frames == within.count(frame => frame.late_by > 0s)
    and passage.delay.micros() == min(within.sum(frame => max(frame.late_by.micros(), 0)), 1 << 60)
}

// After its first, each late frame of the passage is due within a second of an earlier one.
spec fn is_unbroken(passage: Passage, frames: [Timing]) -> Bool {
  every number in passage.first_frame + 1..passage.last_frame + 1 {
    if is_late(frames, number) {
      any earlier in passage.first_frame..number {
        is_late(frames, earlier) and frames[number].due_at - frames[earlier].due_at <= 1s
      }
    }
  }
}

// The passages have each late frame among the first `count`, and a calm second keeps them apart.
spec fn lists_late_frames(passages: [Passage], frames: [Timing], count: Int) -> Bool {
  (every number in 0..count {
    if is_late(frames, number) {
      any passage in passages { passage.first_frame <= number <= passage.last_frame }
    }
  })
    and (every passage in passages {
      passage.last_frame < count and is_accurate(passage, frames) and is_unbroken(passage, frames)
    })
    and every i in 1..passages.size {
      passages[i - 1].last_frame < passages[i].first_frame
        and passages[i].starts_at - passages[i - 1].ends_at > 1s
    }
}

fn find_passages(frames: [Timing]) -> List<Passage> {
  claim lists_late_frames(result, frames, frames.size)

  var passages = List<Passage>()
  for number, frame in frames {
    invariant lists_late_frames(passages, frames, number)
    invariant if passages.last() is some(passage) {
      every later in passage.last_frame + 1..number { not is_late(frames, later) }
    }

    if frame.late_by > 0s {
      add_late_frame(edit passages, number, frame.due_at, frame.late_by)
    }
  }

  passages
}

pub fn Forecast.of(setup: Setup) -> Forecast {
  spec rehearsed = rehearsal.play(setup).frames
  claim lists_late_frames(result.passages, rehearsed, setup.run.frames.size)

  // Staff get the all-clear only if no frame is late, by however little.
  claim result.passages.is_empty() == every frame in rehearsed { frame.late_by <= 0s }

  rehearsal.Outcome { warm_up, length, load_count, frames } = rehearsal.play(setup)
  Forecast { warm_up, length, load_count, passages: find_passages(frames) }
}

// With `lap_limit`, it stops after that many laps.
fn keeps_time_at(setup: Setup, fps: Fps, lap_limit: Int? = none) -> Bool {
  slower = setup.at_speed(fps) catch _ { panic("a lower speed takes no more laps") }
  var trial = Rehearsal.new(slower)
  while trial.next_frame() is some(change) and slower.run.seams_before(change.number) != lap_limit {
    if change.late_by > 0s { return false }
  }

  true
}

fn search_below(too_fast: Fps, keeps_time: fn(Fps) -> Bool) -> Fps? {
  var good = 0, bad = Int(too_fast)
  while bad - good > 1 {
    fps = (good + bad) / 2
    if keeps_time(fps) { good = fps } else { bad = fps }
  }

  Fps.of(good)
}

// A speed that's late usually shows it within this many laps.
const telling_laps = 3

// Guesses from a run's first laps which speeds the search will have to rehearse to the end.
fn promising_speeds(setup: Setup) -> List<Fps> {
  var speeds = List<Fps>()
  if setup.run.lap_count <= telling_laps { return speeds }
  _ = search_below(setup.fps, fps => {
    starts_well = keeps_time_at(setup, fps, telling_laps)
    if starts_well { speeds.push(fps) }
    starts_well
  })

  speeds
}

// For a setup that's too fast, finds a speed that keeps time while the next one up doesn't. The
// long rehearsals are made side by side beforehand, and a wrong guess at those costs only time.
pub fn slower_speed(setup: Setup) -> Fps? {
  known =
    Map.of_pairs(parallel.map(promising_speeds(setup), fps => (fps, keeps_time_at(setup, fps))))
  search_below(setup.fps, fps => known.get(fps) else keeps_time_at(setup, fps))
}

fn clock_text(time: Duration) -> Text {
  "{time.seconds() / 60}:{(time.seconds() % 60).zero_pad(2)}.{(time.ms() % 1000).zero_pad(3)}"
}

// This rounds up, so that no delay is shown as zero.
fn printed_ms(delay: Duration) -> Int { delay.round_up(1ms).ms() }

fn delay_text(delay: Duration) -> Text { "{printed_ms(delay).with_commas()} ms" }

// The frames are the file's, so that staff can find them, and the times are the run's.
fn Passage.line(self, run: Run) -> Text {
  first = run.file_number(@first_frame)
  last = run.file_number(@last_frame)
  if @late_frames == 1 {
    return "frame {first} at {clock_text(@starts_at)}: late by {delay_text(@delay)}"
  }

  "frames {first} to {last} at {clock_text(@starts_at)} to {clock_text(@ends_at)}: "
    + "{@late_frames} late, by {delay_text(@delay)} in all"
}

// Where a passage is in the file. Those with the same place are alike, and share a line.
data Place { first_frame: Size, last_frame: Size, seams_crossed: Int }

fn Passage.place(self, run: Run) -> Place {
  Place {
    first_frame: run.file_number(@first_frame),
    last_frame: run.file_number(@last_frame),
    seams_crossed: run.seams_before(@last_frame) - run.seams_before(@first_frame),
  }
}

// The passages that share a line: how many there are, and the one that it describes.
data Group { count: Size, worst: Passage }

// The group counts these passages, and describes the earliest with the greatest delay as printed.
spec fn sums_up(group: Group, alike: [Passage]) -> Bool {
  group.count == alike.size and any at, worst in alike {
    worst == group.worst
      and (every other in alike { printed_ms(other.delay) <= printed_ms(worst.delay) })
      and every earlier in alike[..at] { printed_ms(earlier.delay) < printed_ms(worst.delay) }
  }
}

fn Group.of(alike: [Passage]) -> Group {
  claim sums_up(result, alike)

  worst = alike.max_by(passage => printed_ms(passage.delay)) else panic("no group is empty")
  Group { count: alike.size, worst }
}

// The groups are in the order of their earliest passages.
fn find_groups(passages: [Passage], run: Run) -> List<Group> {
  // Each passage is in just one group, which sums up all those in the same place.
  claim every passage in passages {
    any group in result { group.worst.place(run) == passage.place(run) }
  }

  claim every i, group in result {
    every earlier in result[..i] { earlier.worst.place(run) != group.worst.place(run) }
  }

  claim every group in result {
    sums_up(group, passages.filter(passage => passage.place(run) == group.worst.place(run)))
  }

  by_place = passages.group_by(passage => passage.place(run))
  prove every place, alike in by_place {
    alike == passages.filter(passage => passage.place(run) == place)
  }

  groups = by_place.map((_, alike) => Group.of(alike))
  prove every i, entry in by_place.entry_list() { sums_up(groups[i], entry.value) }
  prove every i, entry in by_place.entry_list() { groups[i].worst.place(run) == entry.key }
  groups
}

fn Group.line(self, run: Run) -> Text {
  first = run.seams_before(@worst.first_frame) + 1
  last = run.seams_before(@worst.last_frame) + 1
  span = if first == last { "lap {first}" } else { "laps {first} to {last}" }
  others = if @count == 1 { "" } else { ", and {(@count - 1).with_commas()} more like it" }
  "{@worst.line(run)} ({span}{others})"
}

pub fn Forecast.lines(self, setup: Setup) -> List<Text> {
  // The third line is the verdict. Each passage has a line after it, or with several laps, each
  // group of them has.
  claim result.size >= 3 and (result[2] == "Every frame is on time.") == @passages.is_empty()
  claim if setup.run.lap_count == 1 {
    result.size == 3 + @passages.size
      and every i, passage in @passages { result[3 + i] == "  {passage.line(setup.run)}" }
  } else {
    groups = find_groups(@passages, setup.run)
    result.size == 3 + groups.size
      and every i, group in groups { result[3 + i] == "  {group.line(setup.run)}" }
  }

  run = setup.run
  frames = run.animation.file_frames().size.with_noun("frame", "frames")
  tiles = run.animation.file_tile_count.with_noun("tile", "tiles")
  in_laps = if run.lap_count == 1 { "" } else { " in {run.lap_count.with_commas()} laps" }
  verdict = match @passages.size {
    0 => "Every frame is on time."
    else => "{@passages.size.with_noun("passage", "passages")} would outrun the link:"
  }

  summary: List<Text> = [
    "{frames} and {tiles}{in_laps}, lasting {clock_text(@length)} at {setup.fps} fps.",
    "It needs {run.slots_needed()} of the {setup.slot_count} slots, makes {@load_count.with_noun("load", "loads")}, and starts after {delay_text(@warm_up)}.",
    verdict,
  ]
  if run.lap_count == 1 {
    return summary + @passages.map(passage => "  {passage.line(run)}")
  }

  summary + find_groups(@passages, run).map(group => "  {group.line(run)}")
}
