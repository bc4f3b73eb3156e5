// These tests run the real main on a simulated disk, network and clock.
import tasks
import server/scenarios {
  CommandResult, HostProcess, run_command, start_command, udp_connect_to, wait, write_bytes,
}
import ./rehearsal
import ./relay

with scenarios

// One cell shows red, green, blue and red again. A tile takes 101 ms at 100,000 bits a second.
fn colors_file() -> Text {
  var text = "tile-size 20 20\ngrid 1 1\ncolor r ff0000\ncolor g 00ff00\ncolor b 0000ff\n"
  for name in ["r", "g", "b"] { text.add("tile {name}\n{"{name.repeat(20)}\n".repeat(20)}") }
  text + "frame 5\nr\nframe\ng\nframe 5\nb\nframe\nr\n"
}

const illusions: [u8] = embed "../examples/illusions.tiles"

// Takes `loop`, `end` or a frame's two cells for each block. The first is on line 15.
fn letters_file(blocks: [Str], colors: [Str]) -> Text {
  var text = "tile-size 1 1\ngrid 2 1\n"
  for i, name in ["a", "b", "c", "d"] {
    text.add("color {name} {colors[i]}\ntile {name}\n{name}\n")
  }

  text + blocks.map(block => if block.has(' ') { "frame\n{block}\n" } else { "{block}\n" }).join("")
}

fn with_letters(blocks: [Str], scenario: fn()) {
  with_file("letters", letters_file(blocks, ["aaaaaa", "bbbbbb", "cccccc", "dddddd"]), scenario)
}

fn with_file(name: Str, text: Str, scenario: fn()) {
  files: [(Str, [u8])] = [(name, text)]
  scenarios.run(main, autostart: false, files: files, scenario)
}

fn with_files(scenario: fn()) {
  colors = colors_file()
  files: [(Str, [u8])] = [
    ("colors", colors),
    ("illusions", illusions),
    ("broken", "tile-size 1 1\ngrid 1"),
  ]
  scenarios.run(main, autostart: false, files: files, scenario)
}

const panel_command = "panel --server 127.0.0.1:8090 --slots 3"

// These checksums were worked out with zlib.
const all_colors = "frame 0 fce3a223\nframe 1 ae3544f9\nframe 2 1031a84a\nframe 3 fce3a223\n"

fn start_server(fps: Int) -> HostProcess {
  start_command("serve colors --listen 127.0.0.1:8090 --slots 2 --fps {fps} --link 100000")
}

test "panels that play at the same time each show every frame, on time" {
  with_files(() => {
    serving = start_server(fps: 5)
    wait(1s)
    expect serving.stdout().ends_with("Every frame is on time.\nlistening on 127.0.0.1:8090\n")
    results = simulate(only: [], () => {
      tasks.map_index(3, i => {
        wait(300ms * i)
        run_command(panel_command)
      })
    })

    for result in results { expect result == CommandResult { stdout: all_colors } }
  })
}

test "the frame that the server warned of is the one that's late, and it's still shown" {
  with_files(() => {
    serving = start_server(fps: 20)
    lines = run_command(panel_command).stdout.lines().map(line => copy line)
    expect serving.stdout().contains("1 passage would outrun the link:\n  frame 2 at")
    expect lines.map(line => line.contains("late")) == [false, false, true, false]
    expect lines.map(line => "{line[..16]}\n").join("") == all_colors
  })
}

test "a panel waits for its server, and starts over if the server is restarted" {
  with_files(() => {
    viewer = start_command(panel_command)
    wait(3s)
    first = start_server(fps: 1)
    wait(2s)
    first.signal(:kill)
    _ = start_server(fps: 5)
    expect viewer.wait_for_exit(20s) == 0
    expect viewer.stdout() == "frame 0 fce3a223\nframe 1 ae3544f9\n{all_colors}"
    expect viewer.stderr() == "the server went silent, so the panel is joining again\n"
  })
}

test "a panel with too few slots is turned away" {
  with_files(() => {
    _ = start_server(fps: 5)
    expect run_command("panel --server 127.0.0.1:8090 --slots 1")
      == CommandResult { exit_code: 2, stderr: "tiles: the server needs a panel with 2 slots\n" }
  })
}

test "on a terminal, a panel draws its frames" {
  with_files(() => {
    _ = start_server(fps: 5)
    expect run_command(panel_command, has_terminal: true).stdout.count("0;0;255m▀") == 200
  })
}

// Returns the numbers of the late frames, and their delays' total in milliseconds.
fn late_frames(output: Str) -> (List<Int>, Int) {
  var numbers = List<Int>(), total = 0
  for line in output.lines() {
    ["frame", number, _, "late", delay] = line.words().list() else continue
    numbers.push(number.to_int() else panic("not a number"))
    total += delay.trim_suffix("ms").to_int() else panic("not a delay")
  }

  (numbers, total)
}

test "the sample is late only within the passage that's forecast, and by no more" {
  with_files(() => {
    serving =
      start_command("serve illusions --listen 127.0.0.1:8090 --slots 8 --fps 20 --link 19200")
    output = run_command("panel --server 127.0.0.1:8090 --slots 8").stdout
    expect serving.stdout().contains("frames 17 to 32 at 0:06.800 to 0:08.300: 9 late, by 590 ms")
    (numbers, total) = late_frames(output)
    expect output.lines().size == 33 and numbers.all(number => 17 <= number <= 32)
    expect 0 < total <= 590
  })
}

// The real timers count whole milliseconds. In the last two cases that's enough to put a report
// behind another, which takes 56 ms at their speed.
test "over a slow link, the frames that are late are just those that were forecast" {
  (slots, fps, speed, round_trip, slack) = each(
    (12, 17, 19_200, 10ms, 0ms),
    (12, 20, 19_200, 10ms, 1ms),
    (8, 20, 19_200, 10ms, 1ms),
    (6, 50, 9600, 100ms, 1ms),
    (8, 100, 100_000, 40ms, 1ms),
    (7, 2, 9600, 990ms, 1ms),
    (6, 1000, 9600, 0ms, 56ms),
    (7, 2, 9600, 1s, 56ms),
  )
  animation = Frozen.of(source.parse(illusions.utf8_lossy()))
  rehearsed = rehearsal.play(Setup.new(animation, slots, Link { speed, round_trip }, fps)).frames
  with_files(() => {
    options = "--slots {slots} --fps {fps} --link {speed} --round-trip {round_trip}"
    _ = start_command("serve illusions --listen 127.0.0.1:8090 {options}")
    viewer = tasks.cancel_when(
      () => run_command("panel --server 127.0.0.1:{relay.port_for_panel} --slots {slots}"),
      () => relay.run(speed, round_trip),
    )

    expect viewer.stdout.lines().size == 33
    for number, line in viewer.stdout.lines() {
      (_, delay_ms) = late_frames(line)
      expected = rehearsed[number].late_by.round_up(1ms)
      expect (delay_ms > 0) == (expected > 0s) and (1ms * delay_ms - expected).abs() <= slack
    }
  })
}

const letters_options = "--fps 5 --link 1000000"

const short_run: [Str] = ["a a", "loop", "b b", "c c", "end", "d d"]

fn serve_short_run(time: Str) -> HostProcess {
  start_command("serve letters --listen 127.0.0.1:8090 {letters_options} --slots 2 --for {time}")
}

// These are the checksums of a, b, c, b, c, b, c and d, worked out with zlib.
const short_run_frames = """
  frame 0 a7002b5e
  frame 1 fe22be0d
  frame 2 aabe52f5
  frame 3 fe22be0d
  frame 4 aabe52f5
  frame 5 fe22be0d
  frame 6 aabe52f5
  frame 7 f39cc7a6

  """

fn welcomed_frame_count() -> u32 {
  udp_connect_to("panel", 8090)
  answer = write_bytes("panel", wire.encode_to_server(1, :hello(2)), 100ms).bytes()
  some(:welcome(welcome)) = wire.decode_to_panel(answer)?.message else panic("no welcome came")
  welcome.frame_count
}

test "serve forecasts the laps, and its welcome counts the whole run's frames" {
  (time, first_line, frame_count) = each(
    ("1300ms", "4 frames and 4 tiles in 3 laps, lasting 0:01.600 at 5 fps.", u32(8)),
    ("1200ms", "4 frames and 4 tiles in 2 laps, lasting 0:01.200 at 5 fps.", 6),
  )
  with_letters(short_run, () => {
    serving = serve_short_run(time)
    wait(1s)
    expect serving.stdout().lines()[0] == first_line
    expect welcomed_frame_count() == frame_count
  })
}

test "panels that join in different laps each show the whole run, on time" {
  with_letters(short_run, () => {
    _ = serve_short_run("1300ms")
    wait(1s)
    results = simulate(only: [], () => {
      tasks.map_index(3, i => {
        wait(500ms * i)
        run_command(panel_command)
      })
    })

    for result in results { expect result == CommandResult { stdout: short_run_frames } }
  })
}

const bright: [Str] = ["ff0000", "00ff00", "0000ff", "ffff00"]
const a_is_black: [Str] = ["000000", "00ff00", "0000ff", "ffff00"]

// These are the checksums of two pixels of one color, worked out with zlib.
table checksum_of(color: Str) -> Str {
  "red"    => "eb9e3e82"
  "green"  => "e8829b5d"
  "blue"   => "42c548df"
  "yellow" => "b2de047c"
  "black"  => "b1c2a1a3"
  else     => "no such color"
}

// What `panel` writes for these colors, if no frame is late.
fn showing(colors: Str) -> CommandResult {
  var stdout = ""
  for number, color in colors.words().list() { stdout.add("frame {number} {checksum_of(color)}\n") }
  CommandResult { stdout }
}

fn serve_ending_dark(options: Str) -> HostProcess {
  serving =
    start_command("serve letters --listen 127.0.0.1:8090 {letters_options} --end-dark {options}")
  wait(1s)
  serving
}

test "the welcome counts the dark frame, and a panel shows it after the last lap" {
  with_file("letters", letters_file(["a a", "b b", "c c"], bright), () => {
    _ = serve_ending_dark("--slots 2 --laps 2")
    expect welcomed_frame_count() == 7
    expect run_command(panel_command) == showing("red green blue red green blue black")
  })
}

test "panels that play at the same time each go dark after the closing" {
  with_file("letters", letters_file(short_run, bright), () => {
    expect serve_ending_dark("--slots 2 --for 1300ms")
      .stdout()
      .starts_with(
        "4 frames and 4 tiles in 3 laps, lasting 0:01.600 at 5 fps.\nIt needs 2 of the 2 slots, makes 5 loads,"
      )
    results = simulate(only: [], () => {
      tasks.map_index(3, i => {
        wait(500ms * i)
        run_command(panel_command)
      })
    })

    for result in results {
      expect result == showing("red green blue green blue green blue yellow black")
    }
  })
}

test "the dark frame comes even if the last frame is black" {
  with_file("letters", letters_file(["b b", "a a"], a_is_black), () => {
    _ = serve_ending_dark("--slots {each(2, 3)}")
    expect run_command(panel_command) == showing("green black black")
  })
}

test "a last frame with a black tile needs no further slot to end dark" {
  with_file("letters", letters_file(["a b"], a_is_black), () => {
    expect serve_ending_dark("--slots 2")
      .stdout()
      .contains("It needs 2 of the 2 slots, makes 2 loads,")
    expect run_command(panel_command).stdout.ends_with("frame 1 {checksum_of("black")}\n")
  })
}

// Each row of a tile is its number in binary. Frame 2 is a cut to tiles 25 to 48.
fn cut_file() -> Text {
  var text = "tile-size 8 8\ngrid 24 1\ncolor 0 000000\ncolor 1 ffffff\n"
  for tile in 0..49 {
    text.add("tile {tile}\n{"{tile.to_radix(2, 8)}\n".repeat(8)}")
  }

  for (beats, first, step) in [(1, 0, 1), (30, 24, 0), (1, 25, 1)] {
    text.add("frame {beats}\n{List.filled_by(24, cell => "{first + step * cell}").join(" ")}\n")
  }

  text
}

// The checksums were worked out with zlib.
test "a cut whose loads are lost again and again doesn't then wait for one tile at a time" {
  (losses, limit_ms) = each((1, 200), (2, 3500), (3, 10_000))
  cut_tiles = source.parse(cut_file()).tiles.last_items(24).map(pixels => copy pixels)
  with_file("cut", cut_file(), () => {
    options = "--slots 25 --fps 30 --link 1000000 --round-trip 200ms"
    serving = start_command("serve cut --listen 127.0.0.1:8090 {options}")
    viewer = tasks.cancel_when(
      () => run_command("panel --server 127.0.0.1:{relay.port_for_panel} --slots 25"),
      () => relay.run_losing(1_000_000, 200ms, bytes => {
        some(:load(load)) = wire.decode_to_panel(bytes)?.message else return 0
        if cut_tiles.has(load.pixels) { losses } else { 0 }
      }),
    )

    expect serving.stdout().contains("Every frame is on time.")
    expect viewer.stdout.lines().map(line => line[8..16]) == ["9c52eefd", "dfa6b0dd", "876479c7"]
    (numbers, delay_ms) = late_frames(viewer.stdout)
    expect numbers == [2] and delay_ms < limit_ms
  })
}

const twins = """
  tile-size 1 1
  grid 2 1
  color r ff0000
  color k 000000
  tile a
  r
  tile twin
  r
  tile spare
  k
  frame 3
  a twin

  """

test "a black tile of the file's that no frame uses is loaded for the dark frame" {
  with_file("twins", twins, () => {
    serving =
      start_command("serve twins --listen 127.0.0.1:8090 {letters_options} --slots 2 --end-dark")
    wait(1s)
    expect serving.stdout().lines()[..2] == [
      "1 frame and 2 tiles, lasting 0:00.600 at 5 fps.",
      "It needs 2 of the 2 slots, makes 2 loads, and starts after 29 ms.",
    ]
    expect run_command("panel --server 127.0.0.1:8090 --slots 256") == showing("red black")
  })
}
