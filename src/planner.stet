// Decides what to load next, and where. It takes the missing tile that's needed soonest, and
// replaces the tile that's needed furthest in the future, as soon as that's a good trade. So
// whenever the link is quiet, the slots fill up with what's coming.
import ./animation { TileId }
import ./ledger { Ledger, Slot }

// A tile that isn't in any slot, and the frame that needs it next.
data Missing { frame: Size, tile: TileId }

fn is_sooner(a: Missing, b: Missing) -> Bool { (a.frame, a.tile) < (b.frame, b.tile) }

pub data Choice { slot: Size, tile: TileId, for_frame: Size }

pub type Planner {
  missing: Heap<Missing>,
  next_uses: List<Size>,     // for each slot, when its tile is needed, unless that frame has passed
  stocked_at: Size? = none,  // how many frames had been shown when it last found nothing to load
}

pub spec fn holds(slots: [Slot], tile: Int) -> Bool {
  any slot in slots { slot.tile == tile }
}

// The next frame to use a tile, counting from the one on screen. An empty slot's is never.
pub spec fn needed_at(books: Ledger, tile: TileId?) -> Int {
  if tile is some(id) {
    animation.first_use(books.run.frames, id, max(books.shown - 1, 0))
  } else {
    books.run.frames.size
  }
}

// Rule 5. No missing tile is needed sooner than the one that's loaded, and no slot's tile is needed
// later than the one that's replaced.
pub spec fn is_best_trade(books: Ledger, slot: Int, tile: TileId) -> Bool {
  0 <= slot < books.slots.size
    and tile < books.run.animation.tiles.size
    and not holds(books.slots, tile)
    and needed_at(books, tile) < needed_at(books, books.slots[slot].tile)
    and (every other in 0..books.run.animation.tiles.size {
      holds(books.slots, other) or needed_at(books, tile) <= needed_at(books, other)
    })
    and every other in books.slots {
      needed_at(books, other.tile) <= needed_at(books, books.slots[slot].tile)
    }
}

// No missing tile is needed sooner than any that's in a slot, so no load would help.
pub spec fn is_stocked(books: Ledger) -> Bool {
  every tile in 0..books.run.animation.tiles.size {
    holds(books.slots, tile)
      or every slot in books.slots { needed_at(books, slot.tile) <= needed_at(books, tile) }
  }
}

spec fn remembers(next_uses: [Size], books: Ledger, slots: [Slot]) -> Bool {
  next_uses.size == slots.size and every i, slot in slots {
    next_uses[i] < books.shown - 1 or next_uses[i] == needed_at(books, slot.tile)
  }
}

// The heap has just the tiles that are still to be used and aren't in `slots`, once each, and what
// the planner remembers is still so.
pub spec fn Planner.tracks(self, books: Ledger, slots: [Slot]) -> Bool {
  items = @missing.items()
  is_heap(items, is_sooner)
    and remembers(@next_uses, books, slots)
    and (if @stocked_at is some(shown) and shown >= books.shown {
      shown == books.shown and every item in items {
        every slot in slots { needed_at(books, slot.tile) <= item.frame }
      }
    })
    and (every i, slot in slots {
      if slot.tile is some(tile) {
        tile < books.run.animation.tiles.size and every j in 0..i { slots[j].tile != tile }
      }
    })
    and (every item in items {
      item.tile < books.run.animation.tiles.size
        and item.frame == needed_at(books, item.tile)
        and not holds(slots, item.tile)
        and items.count_of(item) == 1
    })
    and every tile in 0..books.run.animation.tiles.size {
      holds(slots, tile)
        or needed_at(books, tile) == books.run.frames.size
        or any item in items { item.tile == tile }
    }
}

pub fn Planner.new(ledger: Ledger) -> Planner {
  proved require every slot in ledger.slots { slot.tile is none }
  claim result.tracks(ledger, ledger.slots)

  run = ledger.run
  var missing = List.filled_by(run.animation.tiles.size, tile => Missing {
    frame: run.next_use(tile, ledger.first_needed()),
    tile,
  })

  missing.retain(each => each.frame < run.frame_count)
  next_uses = List.filled(ledger.slots.size, run.frame_count)
  Planner { missing: Heap.of(missing, is_sooner), next_uses }
}

// An empty slot counts as one whose tile is never used again.
fn next_use_of_slot(ledger: Ledger, slot: Size) -> Size {
  claim result == needed_at(ledger, ledger.slots[slot].tile)

  tile = ledger.slots[slot].tile else return ledger.run.frame_count
  ledger.run.next_use(tile, ledger.first_needed())
}

// Finds the first of the slots whose tiles are needed last, if that's after `frame`, which is yet
// to be released. It skips those that released frames use, so it seldom has to look up a next use.
fn find_furthest(edit next_uses: List<Size>, ledger: Ledger, frame: Size) -> Size? {
  proved require remembers(next_uses, ledger, ledger.slots) and frame >= ledger.released

  claim remembers(next_uses, ledger, ledger.slots)
  claim if result is some(slot) {
    slot < ledger.slots.size
      and not ledger.is_needed(slot)
      and frame < next_uses[slot] == needed_at(ledger, ledger.slots[slot].tile)
      and every other in ledger.slots { needed_at(ledger, other.tile) <= next_uses[slot] }
  } else {
    every other in ledger.slots { needed_at(ledger, other.tile) <= frame }
  }

  var found: Size? = none, furthest = frame
  for slot in 0..ledger.slots.size {
    invariant every other in 0..slot { needed_at(ledger, ledger.slots[other].tile) <= furthest }
    invariant if found is some(best) {
      best < slot
        and not ledger.is_needed(best)
        and frame < furthest == next_uses[best]
        and furthest == needed_at(ledger, ledger.slots[best].tile)
    } else {
      furthest == frame
    }

    if ledger.is_needed(slot) { continue }
    if next_uses[slot] < ledger.first_needed() { next_uses[slot] = next_use_of_slot(ledger, slot) }
    if next_uses[slot] > furthest { (found, furthest) = (slot, next_uses[slot]) }
  }

  found
}

// Returns a load that's worth making now, which the caller has to make before it asks again.
pub fn Planner.choose(edit self, ledger: Ledger) -> Choice? {
  proved require @tracks(ledger, ledger.slots)

  claim if result is some(choice) {
    choice.slot < ledger.slots.size and not ledger.is_needed(choice.slot)
  }

  claim if result is some(choice) {
    is_best_trade(ledger, choice.slot, choice.tile)
      and choice.for_frame == needed_at(ledger, choice.tile)
  } else {
    is_stocked(ledger)
  }

  claim if result is some(choice) {
    @tracks(ledger, ledger.slots.with_item_at(choice.slot, Slot { tile: choice.tile }))
  } else {
    @tracks(ledger, ledger.slots) and identical(@missing, old @missing)
  }

  // Only a frame's going on screen can make a trade worthwhile.
  if @stocked_at == ledger.shown { return none }

  proof heap_root_is_minimum(@missing.items(), is_sooner)
  wanted = copy try @missing.peek()
  slot = find_furthest(edit @next_uses, ledger, wanted.frame) else {
    @stocked_at = ledger.shown
    return none
  }

  furthest = replace(edit @next_uses[slot], wanted.frame)

  // The heap loses the wanted tile, and gains the replaced one if that's used again.
  spec before = @missing.items()
  @missing.pop(is_sooner)
  spec rest = @missing.items()
  prove every item in rest {
    before.has(item) and item != wanted and rest.count_of(item) == 1
  }

  prove every item in before { item == wanted or rest.has(item) }

  if ledger.slots[slot].tile is some(tile) and furthest < ledger.run.frame_count {
    @missing.push(Missing { frame: furthest, tile }, is_sooner)
    spec evicted = Missing { frame: furthest, tile }
    prove not rest.has(evicted)
    prove every item in @missing.items() { @missing.items().count_of(item) == 1 }
  }

  spec after = ledger.slots.with_item_at(slot, Slot { tile: wanted.tile })
  prove holds(after, wanted.tile) by { prove after[slot].tile == wanted.tile }
  prove every tile in 0..ledger.run.animation.tiles.size {
    holds(after, tile)
      == (tile == wanted.tile or (holds(ledger.slots, tile) and ledger.slots[slot].tile != tile))
  }

  Choice { slot, tile: wanted.tile, for_frame: wanted.frame }
}

// The heap is right again once the ledger has the tiles that `choose` planned for.
pub proof fn stays_on_track(planner: Planner, before: Ledger, planned: [Slot], after: Ledger) {
  require planner.tracks(before, planned)
  require after.run == before.run and after.shown == before.shown
  require after.slots.size == planned.size
  require every i, slot in after.slots { slot.tile == planned[i].tile }

  claim planner.tracks(after, after.slots)
}

// Once the panel has shown all that it was sent, a planner with nothing to load has every tile of
// the next frame in a slot. Otherwise the two frames would have more tiles than there are slots.
pub proof fn never_stalls(planner: Planner, books: Ledger, tile: TileId) {
  require planner.tracks(books, books.slots) and is_stocked(books)
  require animation.fits(books.run.frames, books.slots.size)
  require books.shown < books.run.frames.size and books.run.frames[books.shown].tiles.has(tile)

  claim holds(books.slots, tile)

  if not holds(books.slots, tile) {
    around = animation.tiles_around(books.run.frames, books.shown)
    prove every slot in books.slots { needed_at(books, slot.tile) <= books.shown }
    crowd = books.slots + [Slot { tile }]
    pigeonhole(crowd, slot => slot.tile else tile, around)
  }
}
