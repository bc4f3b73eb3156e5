// Plays an animation with the real stream and the real panel, on a clock of its own, over a link
// that has the stated speed in each direction and loses nothing.
import ./link { Link }
import ./panel { Change, Panel }
import ./setup { Setup }
import ./stream { Stream }
import ./wire { Report, ToPanel }

// One direction of the link. A packet waits for those ahead of it.
type Lane<T> { link: Link, free_at: MonotonicTime, packets: Deque<(MonotonicTime, T)> = Deque() }

fn Lane.send<T: Owned>(edit self, take message: T, bytes: Size, now: MonotonicTime) {
  @free_at = max(@free_at, now) + @link.time_to_send(bytes)
  @packets.push_back((@free_at + @link.round_trip / 2, message))
}

fn Lane.next_arrival_at(self) -> MonotonicTime {
  packet = @packets.first() else return MonotonicTime.distant_future()
  packet.0
}

fn Lane.take_arrived<T: Owned>(edit self, now: MonotonicTime) -> T? {
  if now < @next_arrival_at() { return none }
  (_, message) = try @packets.pop_front()
  message
}

pub type Rehearsal {
  stream: Stream,
  panel: Panel,
  down: Lane<ToPanel>,
  up: Lane<Report>,
  now: MonotonicTime,
  report_due_at: MonotonicTime,
}

const began_at = MonotonicTime.distant_past()

pub fn Rehearsal.new(setup: Setup) -> Rehearsal {
  Rehearsal {
    stream: Stream.new(setup, began_at),
    panel: Panel.new(setup.welcome(0), setup.slot_count),
    down: Lane { link: setup.link, free_at: began_at },
    up: Lane { link: setup.link, free_at: began_at },
    now: began_at,
    report_due_at: began_at + wire.report_interval,
  }
}

fn Rehearsal.elapsed(self) -> Duration { @now - began_at }

fn Rehearsal.load_count(self) -> Int { @panel.slots.sum(stored => Int(stored.version)) }

fn Rehearsal.report(edit self, report: Report) {
  @up.send(report, report.size(), @now)
  @report_due_at = @now + wire.report_interval
}

// Runs until the next frame goes on screen. Returns none once they all have.
pub fn Rehearsal.next_frame(edit self) -> Change? {
  claim if result is some(change) {
    change.number == old @panel.shown and @panel.shown == change.number + 1
  } else {
    @panel.shown == old @panel.shown and @panel.shown == @panel.welcome.frame_count
  }

  claim if result is some(change) {
    last Panel.advance(_, _) returned some(seen) and seen == change
  }

  claim @panel.welcome == old @panel.welcome

  while @panel.ends_at() is none {
    while @up.take_arrived(@now) is some(report) { @stream.receive(report) }
    while @stream.next_message(@now) is some(message) { @down.send(message, message.size(), @now) }

    while @down.take_arrived(@now) is some(message) {
      if @panel.receive(message, @now) is some(report) { @report(report) }
    }

    change = @panel.advance(@now)
    if change is not none or @now >= @report_due_at { @report(Report { shown: @panel.shown }) }
    if change is not none { return change }

    next_arrival_at = min(@down.next_arrival_at(), @up.next_arrival_at())
    panel_wakes_at = min(@panel.next_change_at() else @report_due_at, @report_due_at)
    @now = min(next_arrival_at, min(panel_wakes_at, @stream.wake_at(@now)))
  }

  none
}

// `due_at` is when a frame would go on screen if none were late, counting from the first.
pub data Timing { due_at: Duration, late_by: Duration }

pub data Outcome { warm_up: Duration, length: Duration, load_count: Int, frames: List<Timing> }

pub fn play(setup: Setup) -> Outcome {
  // Every frame is there, with the delay that the panel found.
  claim result.frames.size == setup.run.frames.size
  claim every number, frame in result.frames {
    any Rehearsal.next_frame(_) returned some(change) {
      change.number == number and change.late_by == frame.late_by
    }
  }

  claim every Rehearsal.next_frame(_) returned answer {
    if answer is some(change) {
      change.number < result.frames.size and result.frames[change.number].late_by == change.late_by
    }
  }

  var rehearsal = Rehearsal.new(setup), warm_up = 0s, beats_so_far = 0, frames = List<Timing>()
  while rehearsal.next_frame() is some(change) {
    if change.number == 0 { warm_up = rehearsal.elapsed() }
    frames.push(Timing { due_at: 1s * beats_so_far / setup.fps, late_by: change.late_by })
    beats_so_far += setup.run.frame(change.number).beats
  }

  length = 1s * setup.run.beats() / setup.fps
  Outcome { warm_up, length, load_count: rehearsal.load_count(), frames }
}
