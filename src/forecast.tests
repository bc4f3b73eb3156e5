import random
import ./laps { Run }
import ./link { Link }
import ./samples { lettered }

// With two slots, each new tile is 136.56 ms behind the frame before (see rehearsal.tests), or
// 5.28 ms more after a late frame, whose receipt holds up the report. Warming up takes two tiles
// (202.08 ms), a receipt (15.36), a layout and its receipt (20.48), and the start (9.64).
fn two_slots(words: Str, fps: Fps) -> Setup {
  Setup.new(lettered(words, 20), 2, Link { speed: 100_000, round_trip: 10ms }, fps)
}

test "late frames are grouped into passages, which a calm second keeps apart" {
  setup = two_slots("a b c d d e {"e ".repeat(10)}f g", 10)
  expect Forecast.of(setup).lines(setup) == [
    "18 frames and 26 tiles, lasting 0:01.800 at 10 fps.",
    "It needs 2 of the 2 slots, makes 7 loads, and starts after 248 ms.",
    "2 passages would outrun the link:",
    "  frames 2 to 3 at 0:00.200 to 0:00.300: 2 late, by 79 ms in all",
    "  frame 17 at 0:01.700: late by 37 ms",
  ]
}

test "late frames a second apart are one passage, and any further apart are two" {
  (gap, count) = each((999ms, 1), (1s, 1), (1_000_001us, 2))
  frames = [0s, gap].map(due_at => Timing { due_at, late_by: 1ms })
  expect find_passages(frames).size == count
}

test "the gap counts from a passage's last late frame, and not from its first" {
  frames = List.filled_by(9, i => Timing { due_at: 500ms * i, late_by: 1ms * (1 - i % 2) })
  expect find_passages(frames) == [
    Passage {
      first_frame: 0,
      last_frame: 8,
      starts_at: 0s,
      ends_at: 4s,
      late_frames: 5,
      delay: 5ms,
    },
  ]
}

// The packets take 116.56 ms and two round trips, and frame 1 lasts for 125 ms.
test "a frame that's late by a few microseconds is reported, and one that just makes it isn't" {
  (round_trip, verdict, fps) =
    each((4220us, "Every frame is on time.", 8), (4222us, "  frame 2 at 0:00.250: late by 1 ms", 7))
  var setup = Setup.new(lettered("a b c", 20), 2, Link { speed: 100_000, round_trip }, 8)
  expect Forecast.of(setup).lines(setup).last() == verdict
  setup.fps = 30
  expect slower_speed(setup) == fps
}

test "the forecast passes at the suggested speed, and not at the next one up" (seed: u32) {
  var rng = random.new(seed)
  words = List.filled_by(12, _ => "{Char('a' + u8(rng.below(9)))}{Char('a' + u8(rng.below(9)))}")
  show = lettered(words.join(" "), tile_side: rng.between(1, 20))
  line = Link { speed: rng.between(9600, 200_000), round_trip: 1ms * rng.between(5, 100) }
  var setup = Setup.new(show, Run.new(show).slots_needed() + rng.below(3), line, 1000)
  suggested = slower_speed(setup) else 0
  for fps in max(suggested, 1)..=suggested + 1 {
    setup.fps = fps
    expect Forecast.of(setup).passages.is_empty() == (fps == suggested)
  }
}

test "the suggested speed is the fastest that leaves time for each load" {
  expect slower_speed(two_slots("a b c d", each(8, 30, 1000))) == 7
  expect Forecast.of(two_slots("a b c d", 7)).passages.is_empty()
}

test "no speed is suggested if even the slowest is too fast" {
  setup = Setup.new(lettered("a b c", 20), 2, Link { speed: 9600, round_trip: 10ms }, each(1, 30))
  expect slower_speed(setup) is none
}

test clock_text {
  0s       => "0:00.000"
  61_050ms => "1:01.050"
  2h       => "120:00.000"
}
