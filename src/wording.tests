import ./animation { Lap }
import ./link { Link }
import ./samples { lettered }

// Takes each passage's first and last frames in the run, and its delay. Frame 0 is the opening, the
// lap has the file's frames 1 to 10, and frame 11 is the closing. Each lasts for a second.
fn lines_for(passages: [(Size, Size, Duration)]) -> List<Text> {
  animation = lettered("a ".repeat(12), lap: Lap { start: 1, end: 11 })
  setup = Setup.new(animation, 1, Link { speed: 9600, round_trip: 0s }, 1, :laps(2000))
  found = passages.map(((first_frame, last_frame, delay)) => Passage {
    first_frame,
    last_frame,
    starts_at: 1s * first_frame,
    ends_at: 1s * last_frame,
    late_frames: last_frame - first_frame + 1,
    delay,
  })

  lines(Forecast { warm_up: 1s, length: 20_002s, load_count: 1, passages: found }, setup)
}

test "a line has the file's frames and the run's times, and says which laps they're in" {
  expect lines_for([(0, 0, 1ms), (13, 14, 1ms), (19, 22, 1ms), (20_001, 20_001, 1ms)]) == [
    "12 frames and 26 tiles in 2,000 laps, lasting 333:22.000 at 1 fps.",
    "It needs 1 of the 1 slots, makes 1 load, and starts after 1,000 ms.",
    "4 passages would outrun the link:",
    "  frame 0 at 0:00.000: late by 1 ms (lap 1)",
    "  frames 3 to 4 at 0:13.000 to 0:14.000: 2 late, by 1 ms in all (lap 2)",
    "  frames 9 to 2 at 0:19.000 to 0:22.000: 4 late, by 1 ms in all (laps 2 to 3)",
    "  frame 11 at 333:21.000: late by 1 ms (lap 2000)",
  ]
}

test "passages are alike only if they begin and end at the same frames, and cross as many seams" {
  passages: List<(Size, Size, Duration)> = [
    (2, 4, 1ms),
    (12, 15, 1ms),
    (23, 24, 1ms),
    (32, 44, 1ms),
    (52, 54, 1ms),
    (62, 74, 2ms),
  ]
  expect lines_for(passages)[2..] == [
    "6 passages would outrun the link:",
    "  frames 2 to 4 at 0:02.000 to 0:04.000: 3 late, by 1 ms in all (lap 1, and 1 more like it)",
    "  frames 2 to 5 at 0:12.000 to 0:15.000: 4 late, by 1 ms in all (lap 2)",
    "  frames 3 to 4 at 0:23.000 to 0:24.000: 2 late, by 1 ms in all (lap 3)",
    "  frames 2 to 4 at 1:02.000 to 1:14.000: 13 late, by 2 ms in all (laps 7 to 8, and 1 more like it)",
  ]
}

test "a line describes the earliest of the worst as printed, and stands where its first would" {
  passages: List<(Size, Size, Duration)> = [
    (2, 2, 4ms),
    (7, 7, 9ms),
    (12, 12, 4001us),
    (22, 22, 5ms),
    (32, 32, 1ms),
  ]
  expect lines_for(passages)[3..] == [
    "  frame 2 at 0:12.000: late by 5 ms (lap 2, and 3 more like it)",
    "  frame 7 at 0:07.000: late by 9 ms (lap 1)",
  ]
}

test clock_text {
  0s       => "0:00.000"
  61_050ms => "1:01.050"
  2h       => "120:00.000"
}
