import random
import ./animation { Lap }
import ./forecast { Forecast }
import ./laps { Run }
import ./link { Link }
import ./samples { drawn_pattern, drawn_words, lettered, two_slots }

test "the forecast passes at the suggested speed, and not at the next one up" (seed: u32) {
  var rng = random.new(seed)
  words = drawn_words(edit rng, 12)
  animation = lettered(words.join(" "), tile_side: rng.between(1, 20))
  line = Link { speed: rng.between(9600, 200_000), round_trip: 1ms * rng.between(5, 100) }
  var setup = Setup.new(animation, Run.new(animation).slots_needed() + rng.below(3), line, 1000)
  suggested = slower_speed(setup) else 0
  for fps in max(suggested, 1)..=suggested + 1 {
    setup = setup.at_speed(fps)
    expect Forecast.of(setup).passages.is_empty() == (fps == suggested)
  }
}

// A pattern's closing can be late where its first laps aren't, so some of the guesses are wrong.
test "with many laps, the suggested speed is the one that halving finds from whole forecasts" (
  seed: u32,
) {
  var rng = random.new(seed)
  line = Link { speed: 9600 << rng.below(5), round_trip: 1ms * rng.below(100) }
  setup = Setup.new(drawn_pattern(edit rng), rng.between(4, 7), line, 200, :laps(rng.between(2, 8)))
  var good = 0, bad = 200
  while bad - good > 1 {
    fps = (good + bad) / 2
    if Forecast.of(setup.at_speed(fps)).passages.is_empty() { good = fps } else { bad = fps }
  }

  expect slower_speed(setup) == Fps.of(good)
}

test "a speed isn't suggested if only the closing is late at it" {
  animation = lettered("a a b c", 20, Lap { start: 0, end: 2 })
  setup = Setup.new(animation, 2, Link { speed: 100_000, round_trip: 10ms }, 30, :laps(50))
  expect promising_speeds(setup).has(29) and slower_speed(setup) == 7
}

// One lap of this keeps time at 10 fps, and two don't above 7 fps.
test "with a time, each speed that's tried has the laps that it would take" {
  (length, fps) = each((laps.Length.laps(2), 7), (:at_least(1400ms), 10), (:at_least(1401ms), 9))
  animation = lettered("a {"b ".repeat(12)}c", 20)
  expect slower_speed(
    Setup.new(animation, 2, Link { speed: 100_000, round_trip: 10ms }, 30, length)
  ) == fps
}

test "the suggested speed is the fastest that leaves time for each load" {
  expect slower_speed(two_slots("a b c d", each(8, 30, 1000))) == 7
  expect Forecast.of(two_slots("a b c d", 7)).passages.is_empty()
}

test "no speed is suggested if even the slowest is too fast" {
  setup = Setup.new(lettered("a b c", 20), 2, Link { speed: 9600, round_trip: 10ms }, each(1, 30))
  expect slower_speed(setup) is none
}
