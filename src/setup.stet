// An animation together with the panels, link and speed that it's to be played on, and for how
// long.
import ./animation { Animation, FrameName, fits }
import ./laps { Length, Run }
import ./link { Link }
import ./panel { SlotCount }
import ./wire { Fps, Welcome }

pub type Setup {
  pub readonly run: Run,
  pub readonly slot_count: SlotCount,
  pub readonly link: Link,
  pub readonly fps: Fps,
  pub readonly length: Length,
}
  claim fits(@run.frames, @slot_count)
  claim @run.lap_count == @length.lap_count(@run.animation, @fps)

pub data TooFewSlots { frame: FrameName, needed: Int }

TooFewSlots is Shown {
  fn text(self) -> LogLine {
    match @frame {
      :in_file(number) => "it takes {@needed} slots to put frame {number} on screen, counting those of any frame before it"
      :dark => "it takes {@needed} slots to put the dark frame of --end-dark on screen, counting those of the frame before it"
    }
  }
}

// A stream with too few slots would wait forever, so it's refused here, naming the worst frame.
pub fn Setup.new(
  animation: Frozen<Animation>,
  slot_count: SlotCount,
  link: Link,
  fps: Fps,
  length: Length = :laps(1),
) -> Setup {
  spec lap_count = length.lap_count(animation, fps)
  claim succeeds
    == (laps.is_short_enough(animation, lap_count)
      and fits(laps.written_out(animation.frames, animation.lap, lap_count), slot_count))
  claim if succeeds {
    result.run.animation == animation and result.length == length and result.fps == fps
  }

  // Staff can find any frame that a refusal names.
  claim if fails TooFewSlots(refusal) {
    match refusal.frame {
      :in_file(number) => number < animation.file_frames().size
      :dark => animation.ends_dark()
    }
  }

  run = Run.new(animation, length.lap_count(animation, fps))
  fullest = run.fullest_frame()
  needed = run.slots_needed_for(fullest)
  if needed > slot_count {
    fail TooFewSlots { frame: animation.frame_name(run.file_number(fullest)), needed }
  }

  Setup { run, slot_count, link, fps, length }
}

// At another speed, the same time may take another number of laps.
pub fn Setup.at_speed(self, fps: Fps) -> Setup {
  claim if succeeds {
    result.fps == fps
      and result.length == @length
      and result.run.animation == @run.animation
      and result.slot_count == @slot_count
      and result.link == @link
  }

  if @length.lap_count(@run.animation, fps) == @run.lap_count { return Setup { ..self, fps } }
  Setup.new(@run.animation, @slot_count, @link, fps, @length)
}

pub fn Setup.welcome(self, stream: u64) -> Welcome {
  Welcome { stream, shape: @run.animation.shape, fps: @fps, frame_count: u32(@run.frame_count) }
}
