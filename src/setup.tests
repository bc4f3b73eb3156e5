import ./animation { Lap }
import ./samples { ending_dark, lan, lettered }

test "an animation is refused if two neighboring frames don't fit together" {
  expect Setup.new(lettered("aa ab cd cc"), 3, lan, 10) fails TooFewSlots {
    frame: :in_file(2),
    needed: 4,
  }
}

test "with several laps, a lap's last frame and its first have to fit together too" {
  animation = lettered("aa ab bc cd dd", lap: Lap { start: 1, end: 4 })
  expect Setup.new(animation, 3, lan, 10, :laps(1)).run.slots_needed() == 3
  expect Setup.new(animation, 3, lan, 10, :laps(each(2, 1000))) fails TooFewSlots {
    frame: :in_file(1),
    needed: 4,
  }
}

test "a refusal gives the file's number for a frame of the closing" {
  animation = lettered("aa ab cd", lap: Lap { start: 0, end: 2 })
  expect Setup.new(animation, 3, lan, 10, :laps(7)) fails TooFewSlots {
    frame: :in_file(2),
    needed: 4,
  }
}

test "the black tile has to fit beside the last frame's" {
  animation = ending_dark(lettered("aa ab"))
  expect Setup.new(animation, 3, lan, 10, :laps(each(1, 4))).run.slots_needed() == 3
  expect Setup.new(animation, 2, lan, 10, :laps(each(1, 4))) fails TooFewSlots {
    frame: :dark,
    needed: 3,
  }
}
