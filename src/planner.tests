import ./laps { Run }
import ./samples { lettered }
import ./panel

fn letter(tile: TileId) -> Char { Char('a' + u8(tile)) }

// Plays an animation over an instant link. Returns each frame's number as it's shown, and each load
// between them, as "+c" for an empty slot or "a>c" for a replacement.
fn history(words: Str, slot_count: panel.SlotCount, lap_count: Int = 1) -> Text {
  run = Run.new(lettered(words), lap_count)
  var ledger = Ledger.new(run, slot_count), planner = Planner.new(ledger), events = List<Text>()
  for number in 0..run.frame_count {
    while planner.choose(ledger) is some(Choice { slot, tile }) {
      before = ledger.slots[slot].tile.map(old_tile => "{letter(old_tile)}>") else "+"
      events.push("{before}{letter(tile)}")
      load = ledger.load(slot, tile)
      ledger.confirm(load.slot, load.version)
    }

    expect ledger.release() is not none
    ledger.note_shown(u32(number + 1))
    events.push("{number}")
  }

  events.join(" ")
}

test "each tile is loaded once if they all fit, and an unused one never is" {
  expect history("c a c z a", 5) == "+c +a +z 0 1 2 3 4"
}

test "the tile that's needed furthest in the future is replaced, and not the oldest" {
  expect history("ab cc dd aa bb", 3) == "+a +b +c 0 1 b>d 2 c>b 3 4"
}

test "quiet frames are used to load what's coming" {
  expect history("abc aaa aaa aaa ade", 3) == "+a +b +c 0 1 b>d c>e 2 3 4"
}

test "a tile isn't replaced by one that's needed after it" {
  expect history("a b a b a c", 2) == "+a +b 0 1 2 3 4 b>c 5"
}

test "at a seam, the tile that the next lap needs soonest is kept, and the next is loaded ahead" {
  expect history("a b a c d", 3, lap_count: 2) == "+a +b +c 0 1 2 b>d 3 4 c>b 5 d>c 6 7 b>d 8 9"
}

type Letter = u8 where 'a' <= it <= 'h'
type Pairs = List<(Letter, Letter)> where it.size > 0
type Spare = Int where 0 <= it <= 3

// This looks ahead by reading the words, and shares nothing with the planner.
fn frames_until(words: [Text], start: Int, tile: TileId?) -> Int {
  var number = start
  while number < words.size and not (tile is some(id) and words[number].has('a' + u8(id))) {
    number += 1
  }

  number
}

test "every choice is the one that reading ahead gives" (pairs: Pairs, spare: Spare) {
  words = pairs.map(((a, b)) => "{Char(a)}{Char(b)}")
  run = Run.new(lettered(words.join(" ")))
  var ledger = Ledger.new(run, run.slots_needed() + spare), planner = Planner.new(ledger)
  for number in 0..words.size {
    on_screen = max(number - 1, 0)
    loop {
      held = ledger.slots.map(slot => slot.tile)
      absent = List.filled_by(26, tile => Size(tile)).filter(tile => not held.has(tile))
      soonest = absent.map(tile => frames_until(words, on_screen, tile)).min() else panic("26 > 7")
      furthest = held.map(tile => frames_until(words, on_screen, tile)).max() else panic("no slots")
      choice = planner.choose(ledger)
      expect (choice is not none) == (soonest < furthest)

      Choice { slot, tile } = choice else break
      expect absent.has(tile) and frames_until(words, on_screen, tile) == soonest
      expect frames_until(words, on_screen, held[slot]) == furthest
      load = ledger.load(slot, tile)
      ledger.confirm(load.slot, load.version)
    }

    expect ledger.release() is not none
    ledger.note_shown(u32(number + 1))
  }
}
