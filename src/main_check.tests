// The forecast that `check` prints (rule 6).
import server/scenarios { CommandResult, run_command }
import ./commands {
  big_tiles, check, colors, easy_options, illusions, illusions_options, letters, twins, with_file,
}

with scenarios

// The example, with `loop` before frame 9 and `end` after frame 31.
fn looped_illusions() -> Text {
  var text = "", number = 0
  for line in illusions().lines() {
    if line.starts_with("frame") {
      if number == 9 { text.add("loop\n") }
      if number == 32 { text.add("end\n") }
      number += 1
    }

    text.add("{line}\n")
  }

  text
}

fn red_then_green() -> Text { big_tiles([("r", 1), ("g", 1)]) }

// One lap.

test "check names a passage that would be late, and a speed that would do" {
  with_file(colors(), () => {
    expect check("--slots 2 --fps 10 --link 100000") == CommandResult {
      exit_code: 1,
      stdout: """
        4 frames and 3 tiles, lasting 0:01.200 at 10 fps.
        It needs 2 of the 2 slots, makes 4 loads, and starts after 248 ms.
        1 passage would outrun the link:
          frame 2 at 0:00.600: late by 37 ms
        It would keep time at 7 fps.

        """,
    }
  })
}

test "check passes with more slots, a lower speed or a faster link" {
  options = each("3 --fps 10 --link 100000", "2 --fps 7 --link 100000", "2 --fps 10 --link 200000")
  with_file(colors(), () => {
    result = check("--slots {options}")
    expect result.exit_code == 0 and result.stdout.ends_with("Every frame is on time.\n")
  })
}

test "check allows for the round trip, and says so if no speed would do" {
  with_file(colors(), () => {
    result = check("--slots 2 --fps 10 --link 100000 --round-trip 500ms")
    expect result.exit_code == 1
      and result.stdout.ends_with("It wouldn't keep time even at 1 fps.\n")
  })
}

test "tiles that look the same count once, and an unused one counts but isn't loaded" {
  with_file(twins, () => {
    expect check("{easy_options} --slots 1") == CommandResult {
      stdout: """
        1 frame and 2 tiles, lasting 0:00.600 at 5 fps.
        It needs 1 of the 1 slots, makes 1 load, and starts after 28 ms.
        Every frame is on time.

        """,
    }
  })
}

test "the forecast of one lap says nothing of laps" {
  length = each("", " --laps 1", " --for 1s")
  with_file(each(illusions(), looped_illusions()), () => {
    expect check("{illusions_options} --fps 20{length}") == CommandResult {
      exit_code: 1,
      stdout: """
        33 frames and 25 tiles, lasting 0:09.300 at 20 fps.
        It needs 6 of the 12 slots, makes 25 loads, and starts after 1,156 ms.
        1 passage would outrun the link:
          frames 19 to 20 at 0:07.000 to 0:07.100: 2 late, by 63 ms in all
        It would keep time at 17 fps.

        """,
    }
  })
}

// Several laps (rule 8).

test "a time gives the fewest laps that fill it" {
  (time, count) = each(("27900ms", 3), ("27901ms", 4))
  with_file(illusions(), () => {
    expect check("{illusions_options} --fps 20 --for {time}").stdout
      .starts_with("33 frames and 25 tiles in {count} laps, lasting ")
  })
}

test "a time may be given in minutes and seconds" {
  with_file(illusions(), () => {
    expect check("{illusions_options} --fps 17 --for {each("1m30s", "90s")}") == CommandResult {
      stdout: """
        33 frames and 25 tiles in 9 laps, lasting 1:38.470 at 17 fps.
        It needs 6 of the 12 slots, makes 225 loads, and starts after 1,156 ms.
        Every frame is on time.

        """,
    }
  })
}

test "with `loop` and no `end`, the lap runs to the last frame" {
  with_file(letters("a a,loop,b b,c c"), () => {
    result = check("{easy_options} --slots 2 --laps 3")
    expect result.exit_code == 0
      and result.stdout.starts_with("3 frames and 4 tiles in 3 laps, lasting 0:01.400 at 5 fps.\n")
  })
}

test "laps that are late in the same way share a line" {
  with_file(looped_illusions(), () => {
    expect check("{illusions_options} --fps 20 --laps 4") == CommandResult {
      exit_code: 1,
      stdout: """
        33 frames and 25 tiles in 4 laps, lasting 0:15.000 at 20 fps.
        It needs 6 of the 12 slots, makes 59 loads, and starts after 1,156 ms.
        4 passages would outrun the link:
          frames 19 to 20 at 0:07.000 to 0:07.100: 2 late, by 110 ms in all (lap 1)
          frames 11 to 20 at 0:08.400 to 0:09.000: 8 late, by 278 ms in all (lap 2, and 2 more like it)
        It would keep time at 13 fps.

        """,
    }
  })
}

test "a passage may cross seams" {
  with_file(looped_illusions(), () => {
    expect check("{illusions_options} --fps 30 --laps 4").stdout.lines()[2..4] == [
      "1 passage would outrun the link:",
      "  frames 18 to 32 at 0:04.600 to 0:09.333: 84 late, by 2,595 ms in all (laps 1 to 4)",
    ]
  })
}

// Going dark (rule 9).

test "the help of check and serve has --end-dark" {
  with_file(colors(), () => {
    help = run_command("{each("check", "serve")} --help").stdout.words().list().join(" ")
    expect help.contains(" --end-dark show one black frame when the run is over ")
  })
}

test "ending dark adds a load to the forecast, and leaves its first line alone" {
  (option, loads) = each((" --end-dark", 26), ("", 25))
  with_file(illusions(), () => {
    expect check("{illusions_options} --fps 17{option}") == CommandResult {
      stdout: """
        33 frames and 25 tiles, lasting 0:10.941 at 17 fps.
        It needs 6 of the 12 slots, makes {loads} loads, and starts after 1,156 ms.
        Every frame is on time.

        """,
    }
  })
}

test "a black tile of the file's isn't loaded again for the dark frame" {
  with_file(letters("a a,b b,c c", color_of_a: "000000"), () => {
    expect check("{easy_options} --slots 3{each("", " --end-dark")}").stdout
      .contains(" makes 3 loads,")
  })
}

test "the forecast of a run that ends dark covers its opening, laps and closing" {
  with_file(letters("a a,loop,b b,end,c d"), () => {
    expect check("{easy_options} --slots 3 --laps 9 --end-dark") == CommandResult {
      stdout: """
        3 frames and 4 tiles in 9 laps, lasting 0:02.200 at 5 fps.
        It needs 3 of the 3 slots, makes 5 loads, and starts after 32 ms.
        Every frame is on time.

        """,
    }
  })
}

test "a late dark frame is reported, and the suggested speed allows for it" {
  options = "--slots 2 --fps 5 --link 57600"
  with_file(red_then_green(), () => {
    expect check(options).exit_code == 0
    expect check("{options} --end-dark") == CommandResult {
      exit_code: 1,
      stdout: """
        2 frames and 2 tiles, lasting 0:00.400 at 5 fps.
        It needs 2 of the 2 slots, makes 3 loads, and starts after 412 ms.
        1 passage would outrun the link:
          frame 2 at 0:00.400: late by 23 ms
        It would keep time at 4 fps.

        """,
    }
  })
}

// At 4 fps, this time takes two laps and not three.
test "a late dark frame is one past the file's last, and part of the last lap" {
  length = each("--laps 3", "--for 1s")
  with_file(red_then_green(), () => {
    expect check("--slots 2 --fps 5 --link 57600 --end-dark {length}").stdout.lines()[2..] == [
      "1 passage would outrun the link:",
      "  frame 2 at 0:01.200: late by 23 ms (lap 3)",
      "It would keep time at 4 fps.",
    ]
  })
}
