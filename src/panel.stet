// What a panel's controller does during one stream. It has no frame buffer, so what it shows is
// whatever the slots hold at that moment.
import ./animation { Pixels }
import ./wire { Layout, Load, Receipt, Report, ToPanel, Welcome }

pub type SlotCount = Int where 1 <= it <= animation.max_slots

pub data Stored { version: u32, pixels: Pixels }
pub data Queued { layout: Layout, arrived_at: MonotonicTime }

// A frame that has just gone on screen.
pub data Change { number: Size, late_by: Duration }

pub type Panel {
  pub readonly welcome: Welcome,
  pub readonly slots: List<Stored>,
  pub readonly queue: List<Queued> = [],
  pub readonly on_screen: Layout? = none,
  pub readonly shown: u32 = 0,
  next_due_at: MonotonicTime? = none,  // This is none until the server says to start.
}

pub fn Panel.new(welcome: Welcome, slot_count: SlotCount) -> Panel {
  dark = Stored { version: 0, pixels: List.filled(welcome.shape.tile_bytes(), u8(0)) }
  Panel { welcome, slots: List.filled(slot_count, dark) }
}

fn Panel.store(edit self, load: Load) -> Receipt? {
  if load.slot >= @slots.size or load.pixels.size != @welcome.shape.tile_bytes() { return none }
  if load.version > @slots[load.slot].version {
    @slots[load.slot] = Stored { version: load.version, pixels: load.pixels }
  }

  :load(load.slot, @slots[load.slot].version)
}

fn Panel.enqueue(edit self, layout: Layout, now: MonotonicTime) -> Receipt? {
  if layout.slots.size != @welcome.shape.cell_count() { return none }
  if layout.slots.max() is some(highest) and highest >= @slots.size { return none }
  if layout.number >= min(Int(@shown) + wire.max_queued_frames, @welcome.frame_count) {
    return none
  }

  if layout.number >= @shown and not @queue.any(queued => queued.layout.number == layout.number) {
    @queue.push(Queued { layout, arrived_at: now })
  }

  :layout(layout.number)
}

// Returns the report to send back, if the message calls for one.
pub fn Panel.receive(edit self, message: ToPanel, now: MonotonicTime) -> Report? {
  // A slot changes only to a newer version, so no late packet brings back older contents.
  claim @slots.size == old @slots.size
  claim every slot, stored in @slots {
    stored == (old @slots)[slot] or stored.version > (old @slots)[slot].version
  }

  // A newer load that fits the panel is stored, and acknowledged.
  claim if message is :load(load)
      and load.slot < @slots.size
      and load.version > (old @slots)[load.slot].version
      and load.pixels.size == @welcome.shape.tile_bytes() {
    @slots[load.slot] == Stored { version: load.version, pixels: load.pixels }
      and result == Report { shown: @shown, receipt: :load(load.slot, load.version) }
  }

  // Only `advance` changes the frame on screen.
  claim @shown == old @shown and @on_screen == old @on_screen

  // The first start sets the clock going, and no message touches it after that.
  claim if message is :start and old @next_due_at is none {
    @next_due_at == now
  } else {
    @next_due_at == old @next_due_at
  }

  // A later start changes nothing at all, and nor does a copy of a layout that's queued or shown.
  claim if message is :start and old @next_due_at is not none { identical(self, old self) }
  claim if message is :layout(layout)
      and (layout.number < @shown
        or any queued in old @queue { queued.layout.number == layout.number }) {
    identical(self, old self)
  }

  match message {
    :load(load) => Report { shown: @shown, receipt: try @store(load) }
    :layout(layout) => Report { shown: @shown, receipt: try @enqueue(layout, now) }
    :start => {
      if @next_due_at is none { @next_due_at = now }
      none
    }
    :ping | :welcome(_) | :too_few_slots(_) => none
  }
}

fn Panel.find_next(self) -> Int? { @queue.find_where(queued => queued.layout.number == @shown) }

// Returns when the next frame goes on screen, or none if the panel is still waiting for it.
pub fn Panel.next_change_at(self) -> MonotonicTime? {
  max(try @next_due_at, @queue[try @find_next()].arrived_at)
}

// Shows the next frame, if its time has come. Its beats count from when it should have appeared and
// not from `now`, so a timer that fires late doesn't slow the animation down.
pub fn Panel.advance(edit self, now: MonotonicTime) -> Change? {
  // Frames go on screen one after another, and none is skipped.
  claim if result is some(change) {
    change.number == old @shown
      and @shown == change.number + 1
      and @on_screen is some(layout)
      and layout.number == change.number
  } else {
    identical(self, old self)
  }

  // A frame goes on screen as soon as it's due and has arrived. It's late by however long after it
  // was due that it arrived, and then it gets all its beats.
  spec next = (old @queue).first_where(queued => queued.layout.number == old @shown)
  claim if old @next_due_at is some(due)
      and next is some(queued)
      and max(due, queued.arrived_at) <= now {
    result is some(change)
      and change.late_by == max(queued.arrived_at - due, 0s)
      and @next_due_at
        == max(due, queued.arrived_at) + 1us * (1_000_000 * queued.layout.beats / @welcome.fps)
  } else {
    result is none
  }

  due_at = try @next_due_at
  change_at = try @next_change_at()
  if now < change_at { return none }

  layout = @queue.remove(try @find_next()).layout
  change = Change { number: layout.number, late_by: change_at - due_at }
  @next_due_at = change_at + 1s * Int(layout.beats) / @welcome.fps
  @on_screen = layout
  @shown += 1
  change
}

// Returns when the last frame's beats are over, once it's on screen.
pub fn Panel.ends_at(self) -> MonotonicTime? {
  if @shown == @welcome.frame_count { @next_due_at } else { none }
}

// Returns the pixels that light each cell right now, or nothing while the panel is dark.
pub fn Panel.picture(self) -> List<Pixels> {
  layout = @on_screen else return []
  layout.slots.map(slot => @slots[slot].pixels)
}
