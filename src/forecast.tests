import random
import ./animation { Lap }
import ./link { Link }
import ./samples { drawn_pattern, lettered }

// With two slots, each new tile is 136.56 ms behind the frame before (see rehearsal.tests), or
// 5.28 ms more after a late frame, whose receipt holds up the report. Warming up takes two tiles
// (202.08 ms), a receipt (15.36), a layout and its receipt (20.48), and the start (9.64).
fn two_slots(words: Str, fps: Fps) -> Setup {
  Setup.new(lettered(words, 20), 2, Link { speed: 100_000, round_trip: 10ms }, fps)
}

test "late frames are grouped into passages, which a calm second keeps apart" {
  setup = two_slots("a b c d d e {"e ".repeat(10)}f g", 10)
  expect Forecast.of(setup).lines(setup) == [
    "18 frames and 26 tiles, lasting 0:01.800 at 10 fps.",
    "It needs 2 of the 2 slots, makes 7 loads, and starts after 248 ms.",
    "2 passages would outrun the link:",
    "  frames 2 to 3 at 0:00.200 to 0:00.300: 2 late, by 79 ms in all",
    "  frame 17 at 0:01.700: late by 37 ms",
  ]
}

test "late frames a second apart are one passage, and any further apart are two" {
  (gap, count) = each((999ms, 1), (1s, 1), (1_000_001us, 2))
  frames = [0s, gap].map(due_at => Timing { due_at, late_by: 1ms })
  expect find_passages(frames).size == count
}

test "the gap counts from a passage's last late frame, and not from its first" {
  frames = List.filled_by(9, i => Timing { due_at: 500ms * i, late_by: 1ms * (1 - i % 2) })
  expect find_passages(frames) == [
    Passage {
      first_frame: 0,
      last_frame: 8,
      starts_at: 0s,
      ends_at: 4s,
      late_frames: 5,
      delay: 5ms,
    },
  ]
}

// The packets take 116.56 ms and two round trips, and frame 1 lasts for 125 ms.
test "a frame that's late by a few microseconds is reported, and one that just makes it isn't" {
  (round_trip, verdict, fps) =
    each((4220us, "Every frame is on time.", 8), (4222us, "  frame 2 at 0:00.250: late by 1 ms", 7))
  var setup = Setup.new(lettered("a b c", 20), 2, Link { speed: 100_000, round_trip }, 8)
  expect Forecast.of(setup).lines(setup).last() == verdict
  setup = setup.at_speed(30)
  expect slower_speed(setup) == fps
}

test "the forecast passes at the suggested speed, and not at the next one up" (seed: u32) {
  var rng = random.new(seed)
  words = List.filled_by(12, _ => "{Char('a' + u8(rng.below(9)))}{Char('a' + u8(rng.below(9)))}")
  animation = lettered(words.join(" "), tile_side: rng.between(1, 20))
  line = Link { speed: rng.between(9600, 200_000), round_trip: 1ms * rng.between(5, 100) }
  var setup = Setup.new(animation, Run.new(animation).slots_needed() + rng.below(3), line, 1000)
  suggested = slower_speed(setup) else 0
  for fps in max(suggested, 1)..=suggested + 1 {
    setup = setup.at_speed(fps)
    expect Forecast.of(setup).passages.is_empty() == (fps == suggested)
  }
}

// A pattern's closing can be late where its first laps aren't, so some of the guesses are wrong.
test "with many laps, the suggested speed is the one that halving finds from whole forecasts" (
  seed: u32,
) {
  var rng = random.new(seed)
  line = Link { speed: 9600 << rng.below(5), round_trip: 1ms * rng.below(100) }
  setup = Setup.new(drawn_pattern(edit rng), rng.between(4, 7), line, 200, :laps(rng.between(2, 8)))
  var good = 0, bad = 200
  while bad - good > 1 {
    fps = (good + bad) / 2
    if Forecast.of(setup.at_speed(fps)).passages.is_empty() { good = fps } else { bad = fps }
  }

  expect slower_speed(setup) == Fps.of(good)
}

test "a speed isn't suggested if only the closing is late at it" {
  animation = lettered("a a b c", 20, Lap { start: 0, end: 2 })
  setup = Setup.new(animation, 2, Link { speed: 100_000, round_trip: 10ms }, 30, :laps(50))
  expect promising_speeds(setup).has(29) and slower_speed(setup) == 7
}

// One lap of this keeps time at 10 fps, and two don't above 7 fps.
test "with a time, each speed that's tried has the laps that it would take" {
  (length, fps) = each((laps.Length.laps(2), 7), (:at_least(1400ms), 10), (:at_least(1401ms), 9))
  animation = lettered("a {"b ".repeat(12)}c", 20)
  expect slower_speed(
    Setup.new(animation, 2, Link { speed: 100_000, round_trip: 10ms }, 30, length)
  ) == fps
}

test "the suggested speed is the fastest that leaves time for each load" {
  expect slower_speed(two_slots("a b c d", each(8, 30, 1000))) == 7
  expect Forecast.of(two_slots("a b c d", 7)).passages.is_empty()
}

test "no speed is suggested if even the slowest is too fast" {
  setup = Setup.new(lettered("a b c", 20), 2, Link { speed: 9600, round_trip: 10ms }, each(1, 30))
  expect slower_speed(setup) is none
}

// Takes each passage's first and last frames in the run, and its delay. Frame 0 is the opening, the
// lap has the file's frames 1 to 10, and frame 11 is the closing. Each lasts for a second.
fn lines_for(passages: [(Size, Size, Duration)]) -> List<Text> {
  animation = lettered("a ".repeat(12), lap: Lap { start: 1, end: 11 })
  setup = Setup.new(animation, 1, Link { speed: 9600, round_trip: 0s }, 1, :laps(2000))
  found = passages.map(((first_frame, last_frame, delay)) => Passage {
    first_frame,
    last_frame,
    starts_at: 1s * first_frame,
    ends_at: 1s * last_frame,
    late_frames: last_frame - first_frame + 1,
    delay,
  })

  Forecast { warm_up: 1s, length: 20_002s, load_count: 1, passages: found }.lines(setup)
}

test "a line has the file's frames and the run's times, and says which laps they're in" {
  expect lines_for([(0, 0, 1ms), (13, 14, 1ms), (19, 22, 1ms), (20_001, 20_001, 1ms)]) == [
    "12 frames and 26 tiles in 2,000 laps, lasting 333:22.000 at 1 fps.",
    "It needs 1 of the 1 slots, makes 1 load, and starts after 1,000 ms.",
    "4 passages would outrun the link:",
    "  frame 0 at 0:00.000: late by 1 ms (lap 1)",
    "  frames 3 to 4 at 0:13.000 to 0:14.000: 2 late, by 1 ms in all (lap 2)",
    "  frames 9 to 2 at 0:19.000 to 0:22.000: 4 late, by 1 ms in all (laps 2 to 3)",
    "  frame 11 at 333:21.000: late by 1 ms (lap 2000)",
  ]
}

test "passages are alike only if they begin and end at the same frames, and cross as many seams" {
  passages: List<(Size, Size, Duration)> = [
    (2, 4, 1ms),
    (12, 15, 1ms),
    (23, 24, 1ms),
    (32, 44, 1ms),
    (52, 54, 1ms),
    (62, 74, 2ms),
  ]
  expect lines_for(passages)[2..] == [
    "6 passages would outrun the link:",
    "  frames 2 to 4 at 0:02.000 to 0:04.000: 3 late, by 1 ms in all (lap 1, and 1 more like it)",
    "  frames 2 to 5 at 0:12.000 to 0:15.000: 4 late, by 1 ms in all (lap 2)",
    "  frames 3 to 4 at 0:23.000 to 0:24.000: 2 late, by 1 ms in all (lap 3)",
    "  frames 2 to 4 at 1:02.000 to 1:14.000: 13 late, by 2 ms in all (laps 7 to 8, and 1 more like it)",
  ]
}

test "a line describes the earliest of the worst as printed, and stands where its first would" {
  passages: List<(Size, Size, Duration)> = [
    (2, 2, 4ms),
    (7, 7, 9ms),
    (12, 12, 4001us),
    (22, 22, 5ms),
    (32, 32, 1ms),
  ]
  expect lines_for(passages)[3..] == [
    "  frame 2 at 0:12.000: late by 5 ms (lap 2, and 3 more like it)",
    "  frame 7 at 0:07.000: late by 9 ms (lap 1)",
  ]
}

// The b frames leave time to load c, but then a and b each have to wait for a slot.
test "a later lap can be late where the first isn't" {
  (lap_count, last_line) = each(
    (1, "Every frame is on time."),
    (2, "  frames 0 to 1 at 0:01.400 to 0:01.500: 2 late, by 79 ms in all (lap 2)"),
  )
  animation = lettered("a {"b ".repeat(12)}c", 20)
  setup = Setup.new(animation, 2, Link { speed: 100_000, round_trip: 10ms }, 10, :laps(lap_count))
  expect Forecast.of(setup).lines(setup)[1 + lap_count] == last_line
}

test clock_text {
  0s       => "0:00.000"
  61_050ms => "1:01.050"
  2h       => "120:00.000"
}
