// Decides what to load next, and where. It takes the missing tile that's needed soonest, and
// replaces the tile that's needed furthest in the future, as soon as that's a good trade. So
// whenever the link is quiet, the slots fill up with what's coming.
import ./animation { Animation, TileId }
import ./ledger { Ledger }

// A tile that isn't in any slot, and the frame that needs it next.
data Missing { frame: Size, tile: TileId }

fn is_sooner(a: Missing, b: Missing) -> Bool { (a.frame, a.tile) < (b.frame, b.tile) }

pub data Choice { slot: Size, tile: TileId, for_frame: Size }

pub type Planner { missing: Heap<Missing> }

pub fn Planner.new(show: Animation) -> Planner {
  var missing =
    List.filled_by(show.tiles.size, tile => Missing { frame: show.next_use(tile, 0), tile })
  missing.retain(each => each.frame < show.frames.size)
  Planner { missing: Heap.of(missing, is_sooner) }
}

// An empty slot counts as one whose tile is never used again.
pub fn next_use_of_slot(ledger: Ledger, slot: Size) -> Size {
  tile = ledger.slots[slot].tile else return ledger.show.frames.size
  ledger.show.next_use(tile, ledger.first_needed())
}

// Returns a load that's worth making now, which the caller has to make before it asks again.
pub fn Planner.choose(edit self, ledger: Ledger) -> Choice? {
  claim if result is some(choice) {
    choice.slot < ledger.slots.size and not ledger.is_needed(choice.slot)
  }

  // No slot's tile is needed later than the one that's replaced, and the new tile is needed sooner.
  claim if result is some(choice) {
    choice.for_frame < next_use_of_slot(ledger, choice.slot)
      and every slot in 0..ledger.slots.size {
        next_use_of_slot(ledger, slot) <= next_use_of_slot(ledger, choice.slot)
      }
  }

  wanted = copy try @missing.peek()
  next_uses = List.filled_by(ledger.slots.size, slot => next_use_of_slot(ledger, slot))
  slot = try next_uses.find_max_by(frame => frame)
  if next_uses[slot] <= wanted.frame or ledger.is_needed(slot) { return none }

  @missing.pop(is_sooner)
  if ledger.slots[slot].tile is some(tile) and next_uses[slot] < ledger.show.frames.size {
    @missing.push(Missing { frame: next_uses[slot], tile }, is_sooner)
  }

  Choice { slot, tile: wanted.tile, for_frame: wanted.frame }
}
