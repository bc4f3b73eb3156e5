// Finds the passages that would outrun the link, by rehearsing the whole run.
import ./rehearsal { Timing }
import ./setup { Setup }

// Late frames that are due this close together are one passage.
const max_gap = 1s

// The times are those at which its first and last frames are due, if nothing is late.
pub data Passage {
  first_frame: Size,
  last_frame: Size,
  starts_at: Duration,
  ends_at: Duration,
  late_frames: Size,
  delay: Duration,
}

pub data Forecast {
  warm_up: Duration,  // from a panel's joining until its first frame
  length: Duration,
  load_count: Int,
  passages: List<Passage>,
}

fn add_late_frame(edit passages: List<Passage>, frame: Size, due_at: Duration, delay: Duration) {
  if edit passages.last() is some(passage) and due_at - passage.ends_at <= max_gap {
    passage.last_frame = frame
    passage.ends_at = due_at
    passage.late_frames += 1
    passage.delay += delay
    return
  }

  passages.push(Passage {
    first_frame: frame,
    last_frame: frame,
    starts_at: due_at,
    ends_at: due_at,
    late_frames: 1,
    delay,
  })
}

spec fn is_late(frames: [Timing], number: Int) -> Bool {
  0 <= number < frames.size and frames[number].late_by > 0s
}

// The passage runs from one late frame to another, and its times and totals are theirs. A Duration
// stops growing at 2^60 microseconds.
spec fn is_accurate(passage: Passage, frames: [Timing]) -> Bool {
  first = passage.first_frame
  last = passage.last_frame
  if not (first <= last and is_late(frames, first) and is_late(frames, last)) { return false }

  within = frames[first..last + 1]
  passage.starts_at == frames[first].due_at
    and passage.ends_at == frames[last].due_at
    and passage.late_frames == within.count(frame => frame.late_by > 0s)
    and passage.delay.micros() == min(within.sum(frame => max(frame.late_by.micros(), 0)), 1 << 60)
}

// After its first, each late frame of the passage is due within a second of an earlier one.
spec fn is_unbroken(passage: Passage, frames: [Timing]) -> Bool {
  every number in passage.first_frame + 1..passage.last_frame + 1 {
    if is_late(frames, number) {
      any earlier in passage.first_frame..number {
        is_late(frames, earlier) and frames[number].due_at - frames[earlier].due_at <= 1s
      }
    }
  }
}

// The passages have each late frame among the first `count`, and a calm second keeps them apart.
spec fn lists_late_frames(passages: [Passage], frames: [Timing], count: Int) -> Bool {
  (every number in 0..count {
    if is_late(frames, number) {
      any passage in passages { passage.first_frame <= number <= passage.last_frame }
    }
  })
    and (every passage in passages {
      passage.last_frame < count and is_accurate(passage, frames) and is_unbroken(passage, frames)
    })
    and every i in 1..passages.size {
      passages[i - 1].last_frame < passages[i].first_frame
        and passages[i].starts_at - passages[i - 1].ends_at > 1s
    }
}

fn find_passages(frames: [Timing]) -> List<Passage> {
  claim lists_late_frames(result, frames, frames.size)

  var passages = List<Passage>()
  for number, frame in frames {
    invariant lists_late_frames(passages, frames, number)
    invariant if passages.last() is some(passage) {
      every later in passage.last_frame + 1..number { not is_late(frames, later) }
    }

    if frame.late_by > 0s {
      add_late_frame(edit passages, number, frame.due_at, frame.late_by)
    }
  }

  passages
}

pub fn Forecast.of(setup: Setup) -> Forecast {
  spec rehearsed = rehearsal.play(setup).frames
  claim lists_late_frames(result.passages, rehearsed, setup.run.frames.size)

  // Staff get the all-clear only if no frame is late, by however little.
  claim result.passages.is_empty() == every frame in rehearsed { frame.late_by <= 0s }

  rehearsal.Outcome { warm_up, length, load_count, frames } = rehearsal.play(setup)
  Forecast { warm_up, length, load_count, passages: find_passages(frames) }
}
