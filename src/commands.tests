// Files and helpers for the tests of the commands, which run the real main on a simulated disk,
// network and clock. Those tests are grouped by what a user sees:
// - main_refusals.tests has the files, options and runs that are refused.
// - main_check.tests has the forecasts that `check` prints.
// - main_serve.tests has what panels show when `serve` plays to them.
import server/scenarios { CommandResult, run_command }
import ./main

const illusions_bytes: [u8] = embed "../examples/illusions.tiles"

pub fn illusions() -> Text { illusions_bytes.utf8_lossy() }

pub const illusions_options = "--slots 12 --link 19200"

// Two cells, and four tiles of one pixel: a is red unless it's given another color, b is green, c
// is blue and d is yellow. Takes blocks such as "a a,loop,b c", and puts the first on line 15.
pub fn letters(blocks: Str, color_of_a: Str = "ff0000") -> Text {
  var text = "tile-size 1 1\ngrid 2 1\n"
  colors: [(Str, Str)] = [("a", color_of_a), ("b", "00ff00"), ("c", "0000ff"), ("d", "ffff00")]
  for (name, color) in colors { text.add("color {name} {color}\ntile {name}\n{name}\n") }
  for block in blocks.split(',') {
    text.add(if block.has(' ') { "frame\n{block}\n" } else { "{block}\n" })
  }

  text
}

// Two red tiles under different names, and a black one that no frame uses.
pub const twins = """
  tile-size 1 1
  grid 2 1
  color r ff0000
  color k 000000
  tile a
  r
  tile twin
  r
  tile spare
  k
  frame 3
  a twin

  """

// Tiles of one pixel are never late with these.
pub const easy_options = "--fps 5 --link 1000000"

// One cell of 20 by 20. Takes "r", "g" or "b" and the beats for each frame, and has only those
// tiles.
pub fn big_tiles(frames: [(Str, Int)]) -> Text {
  var text = "tile-size 20 20\ngrid 1 1\ncolor r ff0000\ncolor g 00ff00\ncolor b 0000ff\n"
  for name in Set.of(frames.map(((color, _)) => copy color)) {
    text.add("tile {name}\n{"{name.repeat(20)}\n".repeat(20)}")
  }

  text + frames.map(((name, beats)) => "frame {beats}\n{name}\n").join("")
}

// A tile of this takes 101 ms at 100,000 bits a second.
pub fn colors() -> Text { big_tiles([("r", 5), ("g", 1), ("b", 5), ("r", 1)]) }

// The commands below read this file.
pub fn with_file(text: Str, scenario: fn()) {
  files: [(Str, [u8])] = [("test.tiles", text)]
  scenarios.run(main.main, autostart: false, files: files, scenario)
}

pub const check_command = "check test.tiles"
pub const serve_command = "serve test.tiles --listen 127.0.0.1:8090"

pub fn check(options: Str) -> CommandResult { run_command("{check_command} {options}") }

pub fn refusal(reason: Str) -> CommandResult {
  CommandResult { exit_code: 2, stderr: "tiles: {reason}\n" }
}
