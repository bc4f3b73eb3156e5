import ./link { Link }
import ./samples { lettered }

// With two slots, each new tile is 136.56 ms behind the frame before (see rehearsal.tests), or
// 5.28 ms more after a late frame, whose receipt holds up the report. Warming up takes two tiles
// (202.08 ms), a receipt (15.36), a layout and its receipt (20.48), and the start (9.64).
fn two_slots(words: Str, fps: Fps) -> Setup {
  Setup.new(lettered(words, 20), 2, Link { speed: 100_000, round_trip: 10ms }, fps)
}

test "late frames are grouped into passages, which a calm second keeps apart" {
  setup = two_slots("a b c d d e {"e ".repeat(10)}f g", 10)
  expect Forecast.of(setup).lines(setup) == [
    "18 frames and 26 tiles, lasting 0:01.800 at 10 fps.",
    "It needs 2 of the 2 slots, makes 7 loads, and starts after 248 ms.",
    "2 passages would outrun the link:",
    "  frames 2 to 3 at 0:00.200 to 0:00.300: 2 late, by 79 ms in all",
    "  frame 17 at 0:01.700: late by 37 ms",
  ]
}

test "the suggested speed is the fastest that leaves time for each load" {
  expect slower_speed(two_slots("a b c d", each(8, 30, 1000))) == 7
  expect Forecast.of(two_slots("a b c d", 7)).passages.is_empty()
}

test "no speed is suggested if even the slowest is too fast" {
  setup = Setup.new(lettered("a b c", 20), 2, Link { speed: 9600, round_trip: 10ms }, each(1, 30))
  expect slower_speed(setup) is none
}

test clock_text {
  0s       => "0:00.000"
  61_050ms => "1:01.050"
  2h       => "120:00.000"
}
