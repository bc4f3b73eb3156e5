// These tests run the real main on a simulated disk, network and clock.
import server/scenarios { CommandResult, run_command }

with scenarios

// One cell shows red, green, blue and red again. A tile takes 101 ms at 100,000 bits a second.
fn colors_file() -> Text {
  var text = "tile-size 20 20\ngrid 1 1\ncolor r ff0000\ncolor g 00ff00\ncolor b 0000ff\n"
  for name in ["r", "g", "b"] { text.add("tile {name}\n{"{name.repeat(20)}\n".repeat(20)}") }
  text + "frame 5\nr\nframe\ng\nframe 5\nb\nframe\nr\n"
}

fn with_files(scenario: fn()) {
  colors = colors_file()
  files: [(Str, [u8])] = [("colors", colors), ("broken", "tile-size 1 1\ngrid 1")]
  scenarios.run(main, autostart: false, files: files, scenario)
}

test "check names a passage that would be late, and a speed that would do" {
  with_files(() => {
    expect run_command("check colors --slots 2 --fps 10 --link 100000") == CommandResult {
      exit_code: 1,
      stdout: """
        4 frames and 3 tiles, lasting 0:01.200 at 10 fps.
        It needs 2 of the 2 slots, makes 4 loads, and starts after 248 ms.
        1 passage would outrun the link:
          frame 2 at 0:00.600: late by 37 ms
        It would keep time at 7 fps.

        """,
    }
  })
}

test "check passes with more slots, a lower speed or a faster link" {
  with_files(() => {
    options =
      each("3 --fps 10 --link 100000", "2 --fps 7 --link 100000", "2 --fps 10 --link 200000")
    result = run_command("check colors --slots {options}")
    expect result.exit_code == 0 and result.stdout.ends_with("Every frame is on time.\n")
  })
}

test "a file that's missing, has a mistake or can't fit is refused" {
  with_files(() => {
    options = "--slots 1 --fps 10 --link 100000"
    expect run_command("check nothing {options}").exit_code == 2
    expect run_command("check broken {options}") == CommandResult {
      exit_code: 2,
      stderr: "tiles: line 2: expected `grid COLUMNS ROWS`, with 1 to 1200 cells in all\n",
    }

    expect run_command("check colors {options}") == CommandResult {
      exit_code: 2,
      stderr: "tiles: it takes 2 slots to put frame 1 on screen, counting those of any frame before it\n",
    }
  })
}

test "an option that's out of range is refused" {
  with_files(() => {
    options = each(
      "--slots 257 --fps 10 --link 9600",
      "--slots 2 --fps 0 --link 9600",
      "--slots 2 --fps 10 --link 9599",
      "--slots 2 --fps 10 --link 9600 --round-trip 2s",
    )
    expect run_command("check colors {options}").exit_code == 2
  })
}
