// An animation together with the panels, link and speed that it's to be played on.
import ./animation { Animation }
import ./link { Link }
import ./panel { SlotCount }
import ./wire { Fps, Welcome }

pub type Setup {
  pub readonly show: Frozen<Animation>,
  pub readonly slot_count: SlotCount,
  pub readonly link: Link,
  pub fps: Fps,
}
  claim animation.fits(@show.frames, @slot_count)

pub data TooFewSlots { frame: Size, needed: Int }

TooFewSlots is Shown {
  fn text(self) -> LogLine {
    "it takes {@needed} slots to put frame {@frame} on screen, counting those of any frame before it"
  }
}

// A stream with too few slots would wait forever, so it's refused here, naming the worst frame.
pub fn Setup.new(show: Frozen<Animation>, slot_count: SlotCount, link: Link, fps: Fps) -> Setup
    fails TooFewSlots {
  claim succeeds == animation.fits(show.frames, slot_count)

  needs = List.filled_by(show.frames.size, number => show.slots_needed_for(number))
  if needs.find_max_by(needed => needed) is some(frame) and needs[frame] > slot_count {
    fail TooFewSlots { frame, needed: needs[frame] }
  }

  Setup { show, slot_count, link, fps }
}

pub fn Setup.welcome(self, stream: u64) -> Welcome {
  Welcome { stream, shape: @show.shape, fps: @fps, frame_count: u32(@show.frames.size) }
}
