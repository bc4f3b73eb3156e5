import crc
import random
import ./laps { Run }
import ./samples {
  blacked_out_by_hand, drawn_pattern, drawn_words, ending_dark, lettered, long_file, scrolling,
}
import ./speed

fn delays(setup: Setup) -> List<Duration> { play(setup).frames.map(frame => frame.late_by) }

// A tile of 20 by 20 takes 101.04 ms at this speed, a report about 5 ms, and so does a layout.
const slow = Link { speed: 100_000, round_trip: 10ms }

test "a tile that can't be loaded ahead is late by the time that its packets take" {
  // Slot 0 is free when frame 1 appears. Then come the report (4.96 ms), the tile (101.04), its
  // receipt (5.36) and the layout (5.2), and two round trips. Frame 1 lasts for 100 ms of that.
  expect delays(Setup.new(lettered("a b c", 20), 2, slow, 10)) == [0s, 0s, 36_560us]
}

test "quiet frames make room for a burst that the link couldn't carry as it comes" {
  quiet_frames = each(1, 12)
  words = "abcd {"aaaa ".repeat(quiet_frames)}aefg"
  late = delays(Setup.new(lettered(words, 20), 4, slow, 25)).count(delay => delay > 0s)
  expect late == if quiet_frames == 1 { 1 } else { 0 }
}

test "on a slow link that loses nothing, no tile is sent twice" {
  setup = Setup.new(lettered("ab cd ef"), 6, Link { speed: 9600, round_trip: 0s }, 1)
  var rehearsal = Rehearsal.new(setup)
  _ = rehearsal.next_frame()

  // Six tiles of 55 ms, three layouts and the start, and twice the wait for a receipt.
  expect rehearsal.load_count() == 6 and rehearsal.elapsed() < 700ms
}

test "any setup plays to its end" (seed: u32, link: Link, fps: wire.Fps) {
  var rng = random.new(seed)
  words = drawn_words(edit rng, 20)
  animation = lettered(words.join(" "), tile_side: rng.between(1, 20))
  expect delays(Setup.new(animation, Run.new(animation).slots_needed(), link, fps)).size == 20
}

test "a run of laps has the long file's warm-up, length, loads and late frames" (seed: u32) {
  var rng = random.new(seed)
  animation = drawn_pattern(edit rng)
  lap_count = rng.between(1, 6)
  long = long_file(animation, lap_count)
  slots = Run.new(long).slots_needed() + rng.below(4)
  line = Link { speed: 9600 << rng.below(7), round_trip: 1ms * rng.below(100) }
  fps = rng.between(1, 100)
  expect play(Setup.new(animation, slots, line, fps, :laps(lap_count)))
    == play(Setup.new(long, slots, line, fps))
}

test "a run that ends dark is forecast like a file edited by hand, but keeps its length" (
  seed: u32,
) {
  var rng = random.new(seed)
  animation = drawn_pattern(edit rng)
  line = Link { speed: 9600 << rng.below(7), round_trip: 1ms * rng.below(100) }
  fps = rng.between(1, 100)
  length = laps.Length.at_least(1s * rng.between(1, 60) / fps)
  lit = Setup.new(animation, 4, line, fps, length)
  edited = blacked_out_by_hand(long_file(animation, lit.run.lap_count))
  slots = Run.new(edited).slots_needed() + rng.below(4)
  expect play(Setup.new(ending_dark(animation), slots, line, fps, length))
    == Outcome { ..play(Setup.new(edited, slots, line, fps)), length: play(lit).length }
}

type Way = to_panel | to_server

// Returns each frame's delay, if the link stops for a while as one frame appears, and then delivers
// all that it was given.
fn delays_with_hold_up(setup: Setup, frame: Size, way: Way, length: Duration) -> List<Duration> {
  var rehearsal = Rehearsal.new(setup), found = List<Duration>()
  while rehearsal.next_frame() is some(change) {
    found.push(change.late_by)
    if change.number != frame { continue }
    match way {
      :to_panel => rehearsal.down.free_at = max(rehearsal.down.free_at, rehearsal.now) + length
      :to_server => rehearsal.up.free_at = max(rehearsal.up.free_at, rehearsal.now) + length
    }
  }

  found
}

fn total(times: [Duration]) -> Duration { 1us * times.sum(time => time.micros()) }

test "an animation that keeps time is back in time soon after a hold-up of half a second" {
  setup = Setup.new(scrolling(900, 16, 2, 8), 48, Link { speed: 250_000, round_trip: 10ms }, 30)
  expect total(delays(setup)) == 0s
  found = delays_with_hold_up(setup, 60, :to_panel, 500ms)
  expect total(found[120..]) == 0s
  expect total(found) <= 500ms
}

// A frame's eight receipts and two reports take 553 ms, which is longer than its tiles and layout.
test "tiles that are smaller than their receipts go as fast as the receipts can" {
  setup = Setup.new(scrolling(1000, 8, 8, 1), 64, Link { speed: 9600, round_trip: 10ms }, 30)
  expect total(delays(setup)) <= 554ms * 1000
}

// This is too fast for its link. Small tiles and slow links are likeliest, since they queue most.
fn drawn_setup(seed: u32) -> Setup {
  var rng = random.new(seed)
  columns = rng.between(1, rng.between(1, 24))
  animation = scrolling(200, columns, rng.between(1, columns), rng.between(1, rng.between(1, 20)))
  line = Link { speed: 9600 << rng.below(7), round_trip: 1ms * rng.below(1 << rng.below(10)) }
  Setup.new(animation, Run.new(animation).slots_needed() + rng.below(64), line, 1000)
}

// How long a frame of a scrolling animation takes if nothing overlaps: its tiles and their
// receipts, its layout and that receipt, and the report that it's shown. Each of the two exchanges
// has a round trip, and may wait for a routine report. The sizes are from PROTOCOL.md.
fn time_for_frame(setup: Setup) -> Duration {
  shape = setup.run.animation.shape
  loads = setup.run.slots_needed() - shape.columns
  packets = 2 * loads + 5
  bytes = loads * (15 + shape.tile_bytes() + 19) + (16 + shape.columns + 18) + 3 * 14
  1s * (8 * (bytes + 48 * packets)) / setup.link.speed + setup.link.round_trip * 2
}

test "a passage that outruns the link takes no longer than its packets would, one by one" (
  seed: u32,
) {
  setup = drawn_setup(seed)
  expect total(delays(setup)) <= time_for_frame(setup) * setup.run.frame_count
}

type HeldFrames = u8 where 1 <= it <= 20

// It may cost twice its length, since the server can't tell a hold-up from a loss while it lasts.
test "with a third of its speed to spare, an animation gets over any hold-up" (
  seed: u32,
  way: Way,
  held_frames: HeldFrames,
) {
  var setup = drawn_setup(seed)
  setup = setup.at_speed(wire.Fps.of((speed.slower_speed(setup) else 0) * 2 / 3) else return)
  length = 1s * Int(held_frames) / setup.fps
  found = delays_with_hold_up(setup, 10, way, length)
  expect total(found[100..]) == 0s
  expect total(found) <= length * 2 + time_for_frame(setup)
}

fn checksum_of(setups: [Setup]) -> u32 {
  var record = ""
  for setup in setups {
    outcome = play(setup)
    record.add("{outcome.warm_up.micros()} {outcome.load_count} ")
    for frame in outcome.frames { record.add("{frame.late_by.micros()} ") }
  }

  crc.crc32(0, record)
}

fn drawn_laps(seed: u32) -> Setup {
  var rng = random.new(seed)
  animation = drawn_pattern(edit rng)
  line = Link { speed: 9600 << rng.below(5), round_trip: 1ms * rng.below(100) }
  Setup.new(animation, rng.between(4, 7), line, rng.between(1, 200), :laps(rng.between(1, 6)))
}

// A forecast depends on which slot wins a tie, and on the repeats that slow receipts cause. So
// these were recorded, to show that a change for speed or for losses leaves every forecast as it
// is.
expect checksum_of(List.filled_by(150, seed => drawn_laps(u32(seed)))) == 2_437_957_205
expect checksum_of(List.filled_by(25, seed => drawn_setup(u32(seed)))) == 4_188_021_551
