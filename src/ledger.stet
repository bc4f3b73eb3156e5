// The server's record of one panel's slots. Every load and every layout is made here, so the rules
// that protect the picture are all in this file, whatever the planner proposes.
import ./animation { Frame, TileId }
import ./laps { Run }
import ./panel { SlotCount }
import ./wire { Layout, Load, ToPanel }

pub data Slot {
  tile: TileId? = none,
  version: u32 = 0,
  is_confirmed: Bool = false,  // The panel has reported this version.
  needed_until: Size = 0,      // No released frame from this one on uses the slot.
}

pub type Ledger {
  pub readonly run: Run,
  pub readonly slots: List<Slot>,
  pub readonly released: Size = 0,  // how many frames have been released
  pub readonly shown: Size = 0,  // how many of them the panel has reported showing
  pub readonly layouts: ProofOnly<List<Layout>> = proof_only([]),  // all that were released
  slot_of_tile: List<u8>,  // by TileId, the only slot that may hold it, which saves a search
}
  claim @slots.size <= animation.max_slots
  claim @shown <= @released <= @run.frames.size
  claim @slot_of_tile.size == @run.animation.tiles.size
  claim every at, slot in @slots {
    if slot.tile is some(tile) { tile < @slot_of_tile.size and @slot_of_tile[tile] == at }
  }

  // From its release until the panel reports a later one, a frame's tiles are confirmed in the
  // slots that its layout names.
  claim every layout in @layouts {
    layout.number < @released
      and if layout.number + 1 >= @shown { is_in_place(layout, @run.frames[layout.number], @slots) }
  }

  // A slot is kept only for a released frame that uses its tile.
  claim every slot in @slots {
    slot.needed_until <= @released
      and if slot.needed_until > 0 {
        slot.tile is some(tile) and @run.frames[slot.needed_until - 1].tiles.has(tile)
      }
  }

  // No tile is dropped between its frame's release and the report of a later one.
  claim every number in max(@shown - 1, 0)..@released {
    every tile in @run.frames[number].tiles {
      any slot in @slots { slot.tile == tile and slot.needed_until > number }
    }
  }

pub spec fn is_in_place(layout: Layout, frame: Frame, slots: [Slot]) -> Bool {
  layout.slots.size == frame.cells.size and every cell, slot in layout.slots {
    slot < slots.size
      and slots[slot].tile == frame.tiles[frame.cells[cell]]
      and slots[slot].is_confirmed
      and slots[slot].needed_until > layout.number
  }
}

// The message is safe to deliver, however late: a layout that was released, or a load that's either
// out of date or has the slot's present tile.
pub spec fn stands_behind(ledger: Ledger, message: ToPanel) -> Bool {
  match message {
    :layout(layout) => ledger.layouts.has(layout)
    :load(load) => load.slot < ledger.slots.size
      and load.version <= ledger.slots[load.slot].version
      and if load.version == ledger.slots[load.slot].version {
        ledger.slots[load.slot].tile is some(tile)
          and tile < ledger.run.animation.tiles.size
          and load.pixels == ledger.run.animation.tiles[tile]
      }
    :start | :ping | :welcome(_) | :too_few_slots(_) => true
  }
}

// Nothing of the run has been loaded or released yet.
pub spec fn is_blank(ledger: Ledger, run: Run) -> Bool {
  ledger.run == run and ledger.released == 0 and every slot in ledger.slots { slot == Slot {} }
}

pub fn Ledger.new(run: Run, slot_count: SlotCount) -> Ledger {
  slot_of_tile = List.filled(run.animation.tiles.size, u8(0))
  Ledger { run, slots: List.filled(slot_count, Slot {}), slot_of_tile }
}

// Returns the earliest frame that may still be on screen, or is yet to get there.
pub fn Ledger.first_needed(self) -> Size { max(@shown - 1, 0) }

pub fn Ledger.is_needed(self, slot: Size) -> Bool { @slots[slot].needed_until > @first_needed() }

// Gives a slot a new tile, and returns the message that loads it.
pub fn Ledger.load(edit self, slot: Size, tile: TileId) -> Load {
  proved require slot < @slots.size and not @is_needed(slot)
  proved require every other in @slots { other.tile != tile }

  // No frame that may be on screen, or waiting to be, uses the slot.
  claim every layout in @layouts {
    if layout.number + 1 >= @shown { not layout.slots.has(result.slot) }
  }

  claim result.slot == slot and result.pixels == @run.animation.tiles[tile]
  claim result.version > (old @slots)[slot].version and result.version == @slots[slot].version

  version = @slots[slot].version + 1
  @slots[slot] = Slot { tile, version }
  @slot_of_tile[tile] = u8(slot)
  Load { slot: u8(slot), version, pixels: @run.animation.tiles[tile] }
}

// A receipt for an earlier version says nothing about what the slot holds now.
pub fn Ledger.confirm(edit self, slot: u8, version: u32) {
  if slot < @slots.size and @slots[slot].version == version { @slots[slot].is_confirmed = true }
}

// Reports may arrive out of order, and a faulty panel may count a frame that it was never sent.
pub fn Ledger.note_shown(edit self, shown: u32) {
  if @shown < shown <= @released { @shown = shown }
}

fn Ledger.has_confirmed(self, tile: TileId) -> Bool {
  slot = @slots[@slot_of_tile[tile]]
  slot.is_confirmed and slot.tile == tile
}

// Whether the panel has room for the next frame's layout, and all its tiles are confirmed.
pub spec fn Ledger.is_ready(self) -> Bool {
  @released < @run.frames.size
    and @released < @shown + 8
    and every tile in @run.frames[@released].tiles {
      any slot in @slots { slot.tile == tile and slot.is_confirmed }
    }
}

fn Ledger.can_release(self) -> Bool {
  claim result == @is_ready()

  @released < min(@shown + wire.max_queued_frames, @run.frame_count)
    and @run.frame(@released).tiles.all(tile => @has_confirmed(tile))
}

// `frame_slots` has the slot of each of a frame's `tiles`, in their order. A vector instruction can
// look up many cells at once in a table of 64 bytes, so this takes that many of them at a time. On
// the largest grid, a plain `map` makes a forecast take twice as long.
simd fn slots_of_cells(cells: [u8], frame_slots: [u8]) -> List<u8> {
  proved require frame_slots.size <= 256 and every cell in cells { cell < frame_slots.size }
  claim result == cells.map(cell => frame_slots[cell])

  var slots = List.filled(cells.size, u8(0))
  for first in 0..frame_slots.size by 64 {
    invariant every i, cell in cells { cell >= first or slots[i] == frame_slots[cell] }

    var part = [u8(0); 64]
    for i in 0..min(64, frame_slots.size - first) { part[i] = frame_slots[first + i] }
    lowest = u8(first)
    for i in 0..cells.size {
      found = part[cells[i] % 64]
      slots[i] = if cells[i] >= lowest { found } else { slots[i] }
    }
  }

  slots
}

// Returns the next frame's layout, if it can be released.
pub fn Ledger.release(edit self) -> Layout? {
  claim (result is not none) == (old self).is_ready()
  claim if result is some(layout) {
    layout.number == old @released
      and @released == old @released + 1
      and layout.beats == @run.frames[layout.number].beats
      and @layouts == old @layouts + [layout]
  } else {
    identical(self, old self)
  }

  if not @can_release() { return none }
  number = @released
  frame = @run.frame(number)
  frame_slots = frame.tiles.map(tile => @slot_of_tile[tile])
  for slot in frame_slots { @slots[slot].needed_until = number + 1 }

  layout = Layout {
    number: u32(number),
    beats: frame.beats,
    slots: slots_of_cells(frame.cells, frame_slots),
  }

  @released += 1
  @layouts = proof_only(@layouts + [layout])
  layout
}
