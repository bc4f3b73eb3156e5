import random
import ./samples { drawn_pattern, ending_dark, lettered, long_file }

test "a run opens once, repeats its lap, and closes once" {
  run = Run.new(lettered("a b c d", lap: Lap { start: 1, end: 3 }), 3)
  expect run.frame_count == 8
  expect List.filled_by(8, number => run.file_number(number)) == [0, 1, 2, 1, 2, 1, 2, 3]
  expect List.filled_by(8, number => run.seams_before(number)) == [0, 0, 0, 1, 1, 2, 2, 2]
}

test "a run has the frames of the long file, and finds the same next use of each tile" (seed: u32) {
  var rng = random.new(seed)
  animation = drawn_pattern(edit rng)
  run = Run.new(animation, rng.between(1, 5))
  long = long_file(animation, run.lap_count)
  expect List.filled_by(run.frame_count, number => copy run.frame(number)) == long.frames
  for start in 0..=run.frame_count {
    for tile in 0..animation.tiles.size {
      expect run.next_use(tile, start) == long.next_use(tile, start)
    }
  }
}

test "several laps may have 10,000,000 beats with the opening and closing, and no more" {
  animation = lettered("a b c d e", lap: Lap { start: 1, end: 4 })
  expect Run.new(animation, 3_333_332).frame_count == 9_999_998
  expect Run.new(animation, each(3_333_333, Int.max_value())) fails TooManyBeats {}
  expect Run.new(lettered("a b"), 5_000_000).frame_count == 10_000_000
}

test "one lap may have any number of beats" {
  dot = lettered("a")
  frames = List.filled(200, Frame { ..dot.frames[0], beats: 65_535 })
  animation = Frozen.of(Animation.new(dot.shape, dot.tiles, frames, Lap { start: 0, end: 1 }))
  expect Run.new(animation, 1).frame_count == 200
  expect Run.new(animation, 2) fails TooManyBeats {}
}

test "the fullest frame is the first in the long file that needs the most slots" (seed: u32) {
  var rng = random.new(seed)
  animation = drawn_pattern(edit rng)
  run = Run.new(animation, rng.between(1, 5))
  frames = long_file(animation, run.lap_count).frames
  needs = List.filled_by(frames.size, number => {
    Set.of(frames[number].tiles + frames[max(number - 1, 0)].tiles).size
  })

  expect run.slots_needed() == needs.max() and run.fullest_frame() == needs.find(run.slots_needed())
}

test "a time takes the fewest whole laps that last that long, opening and closing included" {
  (time, fps, count) = each(
    (1us, 5, 1),
    (800ms, 5, 1),
    (800_001us, 5, 2),
    (1200ms, 5, 2),
    (1300ms, 5, 3),
    (1_333_333us, 3, 1),
    (1_333_334us, 3, 2),
    (1_000_000_000_000s, 1000, 499_999_999_999_999),
  )
  animation = lettered("a b c d", lap: Lap { start: 1, end: 3 })
  expect Length.at_least(time).lap_count(animation, fps) == count
}

test "the dark frame comes once, after the last lap and any closing" {
  (end, numbers) = each((2, "0 1 1 1 2 3"), (3, "0 1 2 1 2 1 2 3"))
  run = Run.new(ending_dark(lettered("a b c", lap: Lap { start: 1, end })), 3)
  expect List.filled_by(run.frame_count, number => "{run.file_number(number)}").join(" ") == numbers
  expect run.seams_before(run.frame_count - 1) == 2
  expect run.frame(run.frame_count - 1) == Frame { tiles: [26], cells: [0], beats: 1 }
  expect run.animation.tiles[26] == [0, 0, 0]
}

test "the dark frame counts toward neither a time nor the limit on beats" {
  animation = ending_dark(lettered("a b"))
  expect Length.at_least(800ms).lap_count(animation, 5) == 2
  expect Length.at_least(800_001us).lap_count(animation, 5) == 3
  expect Run.new(animation, 5_000_000).frame_count == 10_000_001
  expect Run.new(animation, 5_000_001) fails TooManyBeats {}
  expect Run.new(ending_dark(lettered("a")), 10_000_001) fails TooManyBeats {}
}
