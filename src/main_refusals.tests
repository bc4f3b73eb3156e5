// What `check` and `serve` refuse, and how they say so.
import server/scenarios { CommandResult, run_command }
import ./commands {
  check, check_command, colors, easy_options, illusions, illusions_options, letters, refusal,
  serve_command, twins, with_file,
}

with scenarios

// Mistakes in the options.

test "an option that's out of range is refused" {
  options = each(
    "--slots 257 --fps 10 --link 9600",
    "--slots 2 --fps 0 --link 9600",
    "--slots 2 --fps 10 --link 9599",
    "--slots 2 --fps 10 --link 9600 --round-trip 2s",
  )
  with_file(colors(), () => { expect check(options).exit_code == 2 })
}

test "zero laps or time, both options, or too many beats is a mistake" {
  command = each(check_command, serve_command)
  length = each(
    "--laps 0",
    "--laps -1",
    "--for 0s",
    "--for -1s",
    "--laps 2 --for 1m",
    "--laps 1 --for 1s",
    "--laps 53764",
    "--laps 9223372036854775807",
    "--for 300000000h",
  )
  with_file(illusions(), () => {
    result = run_command("{command} {illusions_options} --fps 20 {length}")
    expect result.exit_code == 2 and result.stdout == ""
  })
}

// Mistakes in the file, among them a row too many (rule 10).

test "a file that's missing, has a mistake or can't fit is refused" {
  options = "--slots 1 --fps 10 --link 100000"
  (text, reason) = each(
    (
      copy "tile-size 1 1\ngrid 1",
      "line 2: expected `grid COLUMNS ROWS`, with 1 to 1200 cells in all",
    ),
    (colors(), "it takes 2 slots to put frame 1 on screen, counting those of any frame before it"),
  )
  with_file(text, () => {
    expect run_command("check nothing {options}").exit_code == 2
    expect check(options) == refusal(reason)
  })
}

test "a misplaced `loop` or `end` is refused with its line's number" {
  (blocks, reason) = each(
    ("loop,a a,loop,b b", "line 18: there's already a `loop` above"),
    ("a a,end", "line 17: this `end` has no `loop` above it"),
    ("a a,loop,end", "line 18: the lap has no frames"),
    ("a a,loop", "line 17: the lap has no frames"),
  )
  with_file(letters(blocks), () => { expect check("{easy_options} --slots 2") == refusal(reason) })
}

// Puts more lines after the one with this number.
fn with_lines_added(text: Str, after: Size, added: Str) -> Text {
  lines = text.lines()
  "{lines[..after].join("\n")}\n{added}\n{lines[after..].join("\n")}"
}

fn row_too_many(line_number: Int) -> CommandResult {
  refusal("line {line_number}: the tile or frame above has a row too many")
}

test "the example is refused if a tile's first row is doubled" {
  command = each(check_command, serve_command)
  with_file(with_lines_added(illusions(), 14, "----"), () => {
    expect run_command("{command} {illusions_options} --fps 17") == row_too_many(18)
  })
}

test "straight after a block, a line that begins with # is a mistake just if it could be a row" {
  text = "tile-size 2 1\ngrid 2 1\ncolor # ffffff\ncolor . 000000\ntile #\n#.\nframe\n# #\n"
  (after, added, is_mistake) = each(
    (6, "##", true),
    (8, "# #", true),
    (8, "", false),
    (6, "#x", false),
    (6, "###", false),
    (6, "\n##", false),
    (8, "# note", false),
  )
  with_file(with_lines_added(text, after, added), () => {
    result = check("{easy_options} --slots 2")
    expect if is_mistake { result == row_too_many(after + 1) } else { result.exit_code == 0 }
  })
}

// Runs with too few slots, since a frame keeps its own until the next is on screen (rule 2).

test "a seam needs its slots only if there are several laps" {
  with_file(letters("a b,b c,c d"), () => {
    expect check("{easy_options} --slots 3").exit_code == 0
    for command in [check_command, serve_command] {
      expect run_command("{command} {easy_options} --slots 3 --laps 2") == refusal(
        "it takes 4 slots to put frame 0 on screen, counting those of any frame before it"
      )
    }

    result = check("{easy_options} --slots 4 --laps 1000")
    expect result.exit_code == 0
      and result.stdout.contains("It needs 4 of the 4 slots, makes 4 loads,")
  })
}

test "a run with too many beats and too few slots is refused for its beats" {
  (lap_count, reason) = each(
    (5_000_001, "a run of several laps can't have more than 10,000,000 beats"),
    (5_000_000, "it takes 4 slots to put frame 1 on screen, counting those of any frame before it"),
  )
  with_file(letters("a b,c d"), () => {
    expect check("{easy_options} --slots 3 --laps {lap_count}") == refusal(reason)
  })
}

// In the second case, frame 1 needs as many slots as the dark frame, and is played first.
test "a run is refused if its last frame leaves no slot for the black tile" {
  command = each(check_command, serve_command)
  (blocks, reason) = each(
    ("a b", "the dark frame of --end-dark on screen, counting those of the frame before it"),
    ("a a,b c", "frame 1 on screen, counting those of any frame before it"),
  )
  with_file(letters(blocks), () => {
    expect run_command("{command} {easy_options} --slots 2 --end-dark")
      == refusal("it takes 3 slots to put {reason}")
  })
}

test "a black tile of the file's that no frame uses still needs a slot for the dark frame" {
  with_file(twins, () => {
    expect check("{easy_options} --slots 1 --end-dark") == refusal(
      "it takes 2 slots to put the dark frame of --end-dark on screen, counting those of the frame before it"
    )
  })
}

test "a closing that needs as many slots as the dark frame is refused by its number in the file" {
  with_file(letters("a a,loop,b b,end,c d"), () => {
    expect check("{easy_options} --slots 2 --laps 9 --end-dark")
      == refusal("it takes 3 slots to put frame 2 on screen, counting those of any frame before it")
  })
}
