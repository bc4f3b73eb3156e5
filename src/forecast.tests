import ./link { Link }
import ./samples { lettered, two_slots }
import ./speed { slower_speed }
import ./wording

test "late frames are grouped into passages, which a calm second keeps apart" {
  setup = two_slots("a b c d d e {"e ".repeat(10)}f g", 10)
  expect wording.lines(Forecast.of(setup), setup) == [
    "18 frames and 26 tiles, lasting 0:01.800 at 10 fps.",
    "It needs 2 of the 2 slots, makes 7 loads, and starts after 248 ms.",
    "2 passages would outrun the link:",
    "  frames 2 to 3 at 0:00.200 to 0:00.300: 2 late, by 79 ms in all",
    "  frame 17 at 0:01.700: late by 37 ms",
  ]
}

test "late frames a second apart are one passage, and any further apart are two" {
  (gap, count) = each((999ms, 1), (1s, 1), (1_000_001us, 2))
  frames = [0s, gap].map(due_at => Timing { due_at, late_by: 1ms })
  expect find_passages(frames).size == count
}

test "the gap counts from a passage's last late frame, and not from its first" {
  frames = List.filled_by(9, i => Timing { due_at: 500ms * i, late_by: 1ms * (1 - i % 2) })
  expect find_passages(frames) == [
    Passage {
      first_frame: 0,
      last_frame: 8,
      starts_at: 0s,
      ends_at: 4s,
      late_frames: 5,
      delay: 5ms,
    },
  ]
}

// The packets take 116.56 ms and two round trips, and frame 1 lasts for 125 ms.
test "a frame that's late by a few microseconds is reported, and one that just makes it isn't" {
  (round_trip, verdict, fps) =
    each((4220us, "Every frame is on time.", 8), (4222us, "  frame 2 at 0:00.250: late by 1 ms", 7))
  var setup = Setup.new(lettered("a b c", 20), 2, Link { speed: 100_000, round_trip }, 8)
  expect wording.lines(Forecast.of(setup), setup).last() == verdict
  setup = setup.at_speed(30)
  expect slower_speed(setup) == fps
}

// The b frames leave time to load c, but then a and b each have to wait for a slot.
test "a later lap can be late where the first isn't" {
  (lap_count, last_line) = each(
    (1, "Every frame is on time."),
    (2, "  frames 0 to 1 at 0:01.400 to 0:01.500: 2 late, by 79 ms in all (lap 2)"),
  )
  animation = lettered("a {"b ".repeat(12)}c", 20)
  setup = Setup.new(animation, 2, Link { speed: 100_000, round_trip: 10ms }, 10, :laps(lap_count))
  expect wording.lines(Forecast.of(setup), setup)[1 + lap_count] == last_line
}
