// These tests run the real main on a simulated disk, network and clock.
import server/scenarios { CommandResult, run_command }

with scenarios

const blink = "tile-size 1 1\ngrid 1 1\ncolor . 000000\ncolor o ffffff\ntile off\n.\ntile on\no\nframe\non\nframe\noff\n"

fn with_files(scenario: fn()) {
  files: [(Str, [u8])] = [("blink", blink), ("broken", "tile-size 1 1\ngrid 1")]
  scenarios.run(main, autostart: false, files: files, scenario)
}

test "check describes an animation" {
  with_files(() => {
    expect run_command("check blink").stdout == "2 frames, 2 tiles, 2 slots needed\n"
  })
}

test "a file that's missing or has a mistake is refused" {
  with_files(() => {
    expect run_command("check nothing").exit_code == 2
    expect run_command("check broken") == CommandResult {
      exit_code: 2,
      stderr: "tiles: line 2: expected `grid COLUMNS ROWS`, with 1 to 1200 cells in all\n",
    }
  })
}
