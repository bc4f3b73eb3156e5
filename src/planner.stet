// Decides what to load next, and where. It takes the missing tile that's needed soonest, and
// replaces the tile that's needed furthest in the future, as soon as that's a good trade. So
// whenever the link is quiet, the slots fill up with what's coming.
import ./animation { TileId }
import ./ledger { Ledger, Slot }

// A tile that isn't in any slot, and the frame that needs it next.
data Missing { frame: Size, tile: TileId }

fn is_sooner(a: Missing, b: Missing) -> Bool { (a.frame, a.tile) < (b.frame, b.tile) }

pub data Choice { slot: Size, tile: TileId }

pub type Planner {
  missing: Heap<Missing>,
  next_uses: List<Size>,     // for each slot, when its tile is needed, unless that frame has passed
  stocked_at: Size? = none,  // how many frames had been shown when it last found nothing to load
}

pub spec fn holds(slots: [Slot], tile: Int) -> Bool {
  any slot in slots { slot.tile == tile }
}

// The next frame to use a tile, counting from the one on screen. An empty slot's is never.
pub spec fn needed_at(ledger: Ledger, tile: TileId?) -> Int {
  if tile is some(id) {
    animation.first_use(ledger.run.frames, id, max(ledger.shown - 1, 0))
  } else {
    ledger.run.frames.size
  }
}

// Rule 5. No missing tile is needed sooner than the one that's loaded, and no slot's tile is needed
// later than the one that's replaced.
pub spec fn is_best_trade(ledger: Ledger, slot: Int, tile: TileId) -> Bool {
  0 <= slot < ledger.slots.size
    and tile < ledger.run.animation.tiles.size
    and not holds(ledger.slots, tile)
    and needed_at(ledger, tile) < needed_at(ledger, ledger.slots[slot].tile)
    and (every other in 0..ledger.run.animation.tiles.size {
      holds(ledger.slots, other) or needed_at(ledger, tile) <= needed_at(ledger, other)
    })
    and every other in ledger.slots {
      needed_at(ledger, other.tile) <= needed_at(ledger, ledger.slots[slot].tile)
    }
}

// No missing tile is needed sooner than any that's in a slot, so no load would help.
pub spec fn is_stocked(ledger: Ledger) -> Bool {
  every tile in 0..ledger.run.animation.tiles.size {
    holds(ledger.slots, tile)
      or every slot in ledger.slots { needed_at(ledger, slot.tile) <= needed_at(ledger, tile) }
  }
}

// Each slot's next use is right, unless that frame has passed.
spec fn remembers(next_uses: [Size], ledger: Ledger, slots: [Slot]) -> Bool {
  next_uses.size == slots.size and every i, slot in slots {
    next_uses[i] < ledger.shown - 1 or next_uses[i] == needed_at(ledger, slot.tile)
  }
}

// Each slot's tile is one of the animation's, and is in no other slot.
spec fn has_distinct_tiles(ledger: Ledger, slots: [Slot]) -> Bool {
  every i, slot in slots {
    if slot.tile is some(tile) {
      tile < ledger.run.animation.tiles.size and every j in 0..i { slots[j].tile != tile }
    }
  }
}

// Each item is a tile that's in no slot, and is listed once, with the frame that needs it next.
spec fn lists_only_missing(items: [Missing], ledger: Ledger, slots: [Slot]) -> Bool {
  every item in items {
    item.tile < ledger.run.animation.tiles.size
      and item.frame == needed_at(ledger, item.tile)
      and not holds(slots, item.tile)
      and items.count_of(item) == 1
  }
}

// Each tile that's still to be used is in a slot, or else is listed.
spec fn lists_all_missing(items: [Missing], ledger: Ledger, slots: [Slot]) -> Bool {
  every tile in 0..ledger.run.animation.tiles.size {
    holds(slots, tile)
      or needed_at(ledger, tile) == ledger.run.frames.size
      or any item in items { item.tile == tile }
  }
}

// No listed tile is needed sooner than any that's in a slot.
spec fn has_no_trade(items: [Missing], ledger: Ledger, slots: [Slot]) -> Bool {
  every item in items {
    every slot in slots { needed_at(ledger, slot.tile) <= item.frame }
  }
}

// Finding nothing to load holds good only until another frame is shown. `stocked_at` is a copy of
// `shown`, which never falls, so once it's behind it can't be mistaken for the present again.
spec fn Planner.is_rightly_stocked(self, ledger: Ledger, slots: [Slot]) -> Bool {
  if @stocked_at is some(shown_then) {
    shown_then < ledger.shown
      or (shown_then == ledger.shown and has_no_trade(@missing.items(), ledger, slots))
  } else {
    true
  }
}

// All that the planner keeps is true of the ledger, once that has these slots. They differ from its
// own only between a choice and its load.
pub spec fn Planner.tracks(self, ledger: Ledger, slots: [Slot]) -> Bool {
  is_heap(@missing.items(), is_sooner)
    and lists_only_missing(@missing.items(), ledger, slots)
    and lists_all_missing(@missing.items(), ledger, slots)
    and has_distinct_tiles(ledger, slots)
    and remembers(@next_uses, ledger, slots)
    and @is_rightly_stocked(ledger, slots)
}

pub fn Planner.new(ledger: Ledger) -> Planner {
  proved require every slot in ledger.slots { slot.tile is none }
  claim result.tracks(ledger, ledger.slots)

  run = ledger.run
  var missing = List.filled_by(run.animation.tiles.size, tile => Missing {
    frame: run.next_use(tile, ledger.first_needed()),
    tile,
  })

  missing.retain(each => each.frame < run.frame_count)
  next_uses = List.filled(ledger.slots.size, run.frame_count)
  Planner { missing: Heap.of(missing, is_sooner), next_uses }
}

// An empty slot counts as one whose tile is never used again.
fn next_use_of_slot(ledger: Ledger, slot: Size) -> Size {
  claim result == needed_at(ledger, ledger.slots[slot].tile)

  tile = ledger.slots[slot].tile else return ledger.run.frame_count
  ledger.run.next_use(tile, ledger.first_needed())
}

// Finds the first of the slots whose tiles are needed last, if that's after `frame`, which is yet
// to be released. It skips those that released frames use, so it seldom has to look up a next use.
fn find_furthest(edit next_uses: List<Size>, ledger: Ledger, frame: Size) -> Size? {
  proved require remembers(next_uses, ledger, ledger.slots) and frame >= ledger.released

  claim remembers(next_uses, ledger, ledger.slots)
  claim if result is some(slot) {
    slot < ledger.slots.size
      and not ledger.is_needed(slot)
      and frame < next_uses[slot] == needed_at(ledger, ledger.slots[slot].tile)
      and every other in ledger.slots { needed_at(ledger, other.tile) <= next_uses[slot] }
  } else {
    every other in ledger.slots { needed_at(ledger, other.tile) <= frame }
  }

  var found: Size? = none, furthest = frame
  for slot in 0..ledger.slots.size {
    // This holds for the slots that are skipped too, since their tiles are needed before `frame`.
    invariant every other in 0..slot { needed_at(ledger, ledger.slots[other].tile) <= furthest }
    invariant if found is some(best) {
      best < slot
        and not ledger.is_needed(best)
        and frame < furthest == next_uses[best]
        and furthest == needed_at(ledger, ledger.slots[best].tile)
    } else {
      furthest == frame
    }

    if ledger.is_needed(slot) { continue }
    if next_uses[slot] < ledger.first_needed() { next_uses[slot] = next_use_of_slot(ledger, slot) }
    if next_uses[slot] > furthest { (found, furthest) = (slot, next_uses[slot]) }
  }

  found
}

// Returns a load that's worth making now, which the caller has to make before it asks again.
pub fn Planner.choose(edit self, ledger: Ledger) -> Choice? {
  proved require @tracks(ledger, ledger.slots)

  claim if result is some(choice) {
    choice.slot < ledger.slots.size and not ledger.is_needed(choice.slot)
  }

  claim if result is some(choice) {
    is_best_trade(ledger, choice.slot, choice.tile)
  } else {
    is_stocked(ledger)
  }

  claim if result is some(choice) {
    @tracks(ledger, ledger.slots.with_item_at(choice.slot, Slot { tile: choice.tile }))
  } else {
    @tracks(ledger, ledger.slots) and identical(@missing, old @missing)
  }

  // Only a frame's going on screen can make a trade worthwhile.
  if @stocked_at == ledger.shown { return none }

  proof heap_root_is_minimum(@missing.items(), is_sooner)
  wanted = copy try @missing.peek()
  slot = find_furthest(edit @next_uses, ledger, wanted.frame) else {
    @stocked_at = ledger.shown
    return none
  }

  furthest = replace(edit @next_uses[slot], wanted.frame)

  // The heap loses the wanted tile, and gains the replaced one if that's used again.
  spec before = @missing.items()
  @missing.pop(is_sooner)
  spec rest = @missing.items()
  prove every item in rest {
    before.has(item) and item != wanted and rest.count_of(item) == 1
  }

  prove every item in before { item == wanted or rest.has(item) }

  if ledger.slots[slot].tile is some(tile) and furthest < ledger.run.frame_count {
    @missing.push(Missing { frame: furthest, tile }, is_sooner)
    spec evicted = Missing { frame: furthest, tile }
    prove not rest.has(evicted)
    prove every item in @missing.items() { @missing.items().count_of(item) == 1 }
  }

  spec after = ledger.slots.with_item_at(slot, Slot { tile: wanted.tile })
  prove holds(after, wanted.tile) by { prove after[slot].tile == wanted.tile }
  prove every tile in 0..ledger.run.animation.tiles.size {
    holds(after, tile)
      == (tile == wanted.tile or (holds(ledger.slots, tile) and ledger.slots[slot].tile != tile))
  }

  Choice { slot, tile: wanted.tile }
}

// The heap is right again once the ledger has the tiles that `choose` planned for.
pub proof fn stays_on_track(planner: Planner, before: Ledger, planned: [Slot], after: Ledger) {
  require planner.tracks(before, planned)
  require after.run == before.run and after.shown == before.shown
  require after.slots.size == planned.size
  require every i, slot in after.slots { slot.tile == planned[i].tile }

  claim planner.tracks(after, after.slots)
}

// Once the panel has shown all that it was sent, a planner with nothing to load has every tile of
// the next frame in a slot. Otherwise the two frames would have more tiles than there are slots.
pub proof fn never_stalls(planner: Planner, ledger: Ledger, tile: TileId) {
  require planner.tracks(ledger, ledger.slots) and is_stocked(ledger)
  require animation.fits(ledger.run.frames, ledger.slots.size)
  require ledger.shown < ledger.run.frames.size and ledger.run.frames[ledger.shown].tiles.has(tile)

  claim holds(ledger.slots, tile)

  if not holds(ledger.slots, tile) {
    around = animation.tiles_around(ledger.run.frames, ledger.shown)
    prove every slot in ledger.slots { needed_at(ledger, slot.tile) <= ledger.shown }
    crowd = ledger.slots + [Slot { tile }]
    pigeonhole(crowd, slot => slot.tile else tile, around)
  }
}
