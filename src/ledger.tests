import ./samples { lettered }

fn Ledger.fill(edit self, slot: Size, tile: TileId) {
  expect not @is_needed(slot)
  load = @load(slot, tile)
  @confirm(load.slot, load.version)
}

test "a frame is released only once all its tiles are confirmed" {
  var ledger = Ledger.new(Run.new(lettered("aba")), 3)
  ledger.fill(2, 0)
  expect ledger.release() is none
  expect ledger.load(0, 1) == Load { slot: 0, version: 1, pixels: ['b', 'b', 'b'] }
  expect ledger.release() is none
  ledger.confirm(0, 1)
  expect ledger.release() == Layout { number: 0, beats: 1, slots: [2, 0, 2] }
  expect ledger.release() is none
}

test "a receipt for another version or slot confirms nothing" {
  var ledger = Ledger.new(Run.new(lettered("b")), 2)
  ledger.fill(0, 0)
  _ = ledger.load(0, 1)
  (slot, version) = each((u8(0), u32(1)), (0, 3), (1, 0), (9, 2))
  ledger.confirm(slot, version)
  expect ledger.release() is none
}

test "a slot is needed until a later frame has replaced its last one on screen" {
  var ledger = Ledger.new(Run.new(lettered("a a b")), 2)
  ledger.fill(0, 0)
  ledger.fill(1, 1)
  for _ in 0..3 { expect ledger.release() is not none }
  ledger.note_shown(2)
  expect ledger.is_needed(0)
  ledger.note_shown(3)
  expect not ledger.is_needed(0) and ledger.is_needed(1)
}

test "an old report is ignored, and so is one of a frame that wasn't released" {
  var ledger = Ledger.new(Run.new(lettered("a a a")), 1)
  ledger.fill(0, 0)
  for _ in 0..2 { _ = ledger.release() }
  ledger.note_shown(2)
  ledger.note_shown(each(u32(1), 3))
  expect ledger.shown == 2
}

test "no more frames are released than the panel can queue" {
  var ledger = Ledger.new(Run.new(lettered("a ".repeat(20))), 1)
  ledger.fill(0, 0)
  while ledger.release() is not none {}
  expect ledger.released == 8
  ledger.note_shown(1)
  while ledger.release() is not none {}
  expect ledger.released == 9
}
