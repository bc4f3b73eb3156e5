// The server's record of one panel's slots. Every load and every layout is made here, so the rules
// that protect the picture are all in this file, whatever the planner proposes.
import ./animation { Frame, TileId }
import ./laps { Run }
import ./panel { SlotCount }
import ./wire { Layout, Load, ToPanel }

pub data Slot {
  tile: TileId? = none,
  version: u32 = 0,
  is_confirmed: Bool = false,  // The panel has reported this version.
  needed_until: Size = 0,      // No released frame from this one on uses the slot.
}

pub type Ledger {
  pub readonly show: Run,
  pub readonly slots: List<Slot>,
  pub readonly released: Size = 0,  // how many frames have been released
  pub readonly shown: Size = 0,  // how many of them the panel has reported showing
  pub readonly layouts: ProofOnly<List<Layout>> = proof_only([]),  // all that were released
  homes: List<u8>,  // for each tile, the only slot that may hold it, which saves a search
}
  claim @slots.size <= animation.max_slots
  claim @shown <= @released <= @show.frames.size
  claim @homes.size == @show.animation.tiles.size
  claim every at, slot in @slots {
    if slot.tile is some(tile) { tile < @homes.size and @homes[tile] == at }
  }

  // From its release until the panel reports a later one, a frame's tiles are confirmed in the
  // slots that its layout names.
  claim every layout in @layouts {
    layout.number < @released
      and if layout.number + 1 >= @shown {
        is_in_place(layout, @show.frames[layout.number], @slots)
      }
  }

  // A slot is kept only for a released frame that uses its tile.
  claim every slot in @slots {
    slot.needed_until <= @released
      and if slot.needed_until > 0 {
        slot.tile is some(tile) and @show.frames[slot.needed_until - 1].tiles.has(tile)
      }
  }

  // No tile is dropped between its frame's release and the report of a later one.
  claim every number in max(@shown - 1, 0)..@released {
    every tile in @show.frames[number].tiles {
      any slot in @slots { slot.tile == tile and slot.needed_until > number }
    }
  }

pub spec fn is_in_place(layout: Layout, frame: Frame, slots: [Slot]) -> Bool {
  layout.slots.size == frame.cells.size and every cell, slot in layout.slots {
    slot < slots.size
      and slots[slot].tile == frame.tiles[frame.cells[cell]]
      and slots[slot].is_confirmed
      and slots[slot].needed_until > layout.number
  }
}

// The message is safe to deliver, however late: a layout that was released, or a load that's either
// out of date or has the slot's present tile.
pub spec fn stands_behind(ledger: Ledger, message: ToPanel) -> Bool {
  match message {
    :layout(layout) => ledger.layouts.has(layout)
    :load(load) => load.slot < ledger.slots.size
      and load.version <= ledger.slots[load.slot].version
      and if load.version == ledger.slots[load.slot].version {
        ledger.slots[load.slot].tile is some(tile)
          and tile < ledger.show.animation.tiles.size
          and load.pixels == ledger.show.animation.tiles[tile]
      }
    :start | :ping | :welcome(_) | :too_few_slots(_) => true
  }
}

// Nothing of the run has been loaded or released yet.
pub spec fn is_blank(ledger: Ledger, show: Run) -> Bool {
  ledger.show == show and ledger.released == 0 and every slot in ledger.slots { slot == Slot {} }
}

pub fn Ledger.new(show: Run, slot_count: SlotCount) -> Ledger {
  homes = List.filled(show.animation.tiles.size, u8(0))
  Ledger { show, slots: List.filled(slot_count, Slot {}), homes }
}

// Returns the earliest frame that may still be on screen, or is yet to get there.
pub fn Ledger.first_needed(self) -> Size { max(@shown - 1, 0) }

pub fn Ledger.is_needed(self, slot: Size) -> Bool { @slots[slot].needed_until > @first_needed() }

// Gives a slot a new tile, and returns the message that loads it.
pub fn Ledger.load(edit self, slot: Size, tile: TileId) -> Load {
  proved require slot < @slots.size and not @is_needed(slot)
  proved require every other in @slots { other.tile != tile }

  // No frame that may be on screen, or waiting to be, uses the slot.
  claim every layout in @layouts {
    if layout.number + 1 >= @shown { not layout.slots.has(result.slot) }
  }

  claim result.slot == slot and result.pixels == @show.animation.tiles[tile]
  claim result.version > (old @slots)[slot].version and result.version == @slots[slot].version

  version = @slots[slot].version + 1
  @slots[slot] = Slot { tile, version }
  @homes[tile] = u8(slot)
  Load { slot: u8(slot), version, pixels: @show.animation.tiles[tile] }
}

// A receipt for an earlier version says nothing about what the slot holds now.
pub fn Ledger.confirm(edit self, slot: u8, version: u32) {
  if slot < @slots.size and @slots[slot].version == version { @slots[slot].is_confirmed = true }
}

// Reports may arrive out of order, and a faulty panel may count a frame that it was never sent.
pub fn Ledger.note_shown(edit self, shown: u32) {
  if @shown < shown <= @released { @shown = shown }
}

fn Ledger.has_confirmed(self, tile: TileId) -> Bool {
  home = @slots[@homes[tile]]
  home.is_confirmed and home.tile == tile
}

// Whether the panel has room for the next frame's layout, and all its tiles are confirmed.
pub spec fn Ledger.is_ready(self) -> Bool {
  @released < @show.frames.size
    and @released < @shown + 8
    and every tile in @show.frames[@released].tiles {
      any slot in @slots { slot.tile == tile and slot.is_confirmed }
    }
}

fn Ledger.can_release(self) -> Bool {
  claim result == @is_ready()

  @released < min(@shown + wire.max_queued_frames, @show.frame_count)
    and @show.frame(@released).tiles.all(tile => @has_confirmed(tile))
}

// A vector instruction can look up many cells at once in a table of 64 bytes, so this takes that
// many of `homes` at a time. On the largest grid, a plain `map` makes a forecast take twice as
// long.
simd fn slots_of_cells(cells: [u8], homes: [u8]) -> List<u8> {
  proved require homes.size <= 256 and every cell in cells { cell < homes.size }
  claim result == cells.map(cell => homes[cell])

  var slots = List.filled(cells.size, u8(0))
  for first in 0..homes.size by 64 {
    invariant every i, cell in cells { cell >= first or slots[i] == homes[cell] }

    var part = [u8(0); 64]
    for i in 0..min(64, homes.size - first) { part[i] = homes[first + i] }
    lowest = u8(first)
    for i in 0..cells.size {
      found = part[cells[i] % 64]
      slots[i] = if cells[i] >= lowest { found } else { slots[i] }
    }
  }

  slots
}

// Returns the next frame's layout, if it can be released.
pub fn Ledger.release(edit self) -> Layout? {
  claim (result is not none) == (old self).is_ready()
  claim if result is some(layout) {
    layout.number == old @released
      and @released == old @released + 1
      and layout.beats == @show.frames[layout.number].beats
      and @layouts == old @layouts + [layout]
  } else {
    identical(self, old self)
  }

  if not @can_release() { return none }
  number = @released
  frame = @show.frame(number)
  homes = frame.tiles.map(tile => @homes[tile])
  for slot in homes { @slots[slot].needed_until = number + 1 }

  layout = Layout {
    number: u32(number),
    beats: frame.beats,
    slots: slots_of_cells(frame.cells, homes),
  }

  @released += 1
  @layouts = proof_only(@layouts + [layout])
  layout
}
