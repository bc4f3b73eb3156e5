// What panels show when `serve` plays to them.
import net
import tasks
import server/scenarios {
  CommandResult, HostProcess, run_command, start_command, udp_connect_to, wait, write_bytes,
}
import ./commands {
  colors, easy_options, illusions, letters, refusal, serve_command, twins, with_file,
}
import ./link { Link }
import ./rehearsal
import ./relay
import ./setup { Setup }
import ./source
import ./wire

with scenarios

// Returns a second later, when the server has printed its forecast and is listening.
fn serve(options: Str) -> HostProcess {
  serving = start_command("{serve_command} {options}")
  wait(1s)
  serving
}

fn panel_command(slots: Int = 3, port: net.Port = 8090) -> Text {
  "panel --server 127.0.0.1:{port} --slots {slots}"
}

// Three panels join, each this long after the one before, and play at the same time.
fn three_panels(gap: Duration) -> List<CommandResult> {
  simulate(only: [], () => {
    tasks.map_index(3, i => {
      wait(gap * i)
      run_command(panel_command())
    })
  })
}

// These were worked out with zlib, for two pixels of a color or for one big tile of it.
table checksum_of(picture: Str) -> Str {
  "red"       => "eb9e3e82"
  "green"     => "e8829b5d"
  "blue"      => "42c548df"
  "yellow"    => "b2de047c"
  "black"     => "b1c2a1a3"
  "big-red"   => "fce3a223"
  "big-green" => "ae3544f9"
  "big-blue"  => "1031a84a"
  else        => "no such picture"
}

// What `panel` writes for these pictures, if no frame is late.
fn showing(pictures: Str) -> CommandResult {
  var stdout = ""
  for number, picture in pictures.words().list() {
    stdout.add("frame {number} {checksum_of(picture)}\n")
  }

  CommandResult { stdout }
}

// Returns the numbers of the late frames, and their delays' total in milliseconds.
fn late_frames(output: Str) -> (List<Int>, Int) {
  var numbers = List<Int>(), total = 0
  for line in output.lines() {
    ["frame", number, _, "late", delay] = line.words().list() else continue
    numbers.push(number.to_int() else panic("not a number"))
    total += delay.trim_suffix("ms").to_int() else panic("not a delay")
  }

  (numbers, total)
}

fn welcomed_frame_count() -> u32 {
  udp_connect_to("panel", 8090)
  answer = write_bytes("panel", wire.encode_to_server(1, :hello(2)), 100ms).bytes()
  some(:welcome(welcome)) = wire.decode_to_panel(answer)?.message else panic("no welcome came")
  welcome.frame_count
}

const colors_options = "--slots 2 --link 100000"
const colors_pictures = "big-red big-green big-blue big-red"

const short_run = "a a,loop,b b,c c,end,d d"
const short_run_pictures = "red green blue green blue green blue yellow"  // in three laps

// Each row of a tile is its number in binary. Frame 2 is a cut to tiles 25 to 48.
fn cut_file() -> Text {
  var text = "tile-size 8 8\ngrid 24 1\ncolor 0 000000\ncolor 1 ffffff\n"
  for tile in 0..49 {
    text.add("tile {tile}\n{"{tile.to_radix(2, 8)}\n".repeat(8)}")
  }

  for (beats, first, step) in [(1, 0, 1), (30, 24, 0), (1, 25, 1)] {
    text.add("frame {beats}\n{List.filled_by(24, cell => "{first + step * cell}").join(" ")}\n")
  }

  text
}

// Joining and playing (rule 4).

test "panels that play at the same time each show every frame, on time" {
  with_file(colors(), () => {
    serving = serve("{colors_options} --fps 5")
    expect serving.stdout().ends_with("Every frame is on time.\nlistening on 127.0.0.1:8090\n")
    for result in three_panels(300ms) { expect result == showing(colors_pictures) }
  })
}

test "a panel waits for its server, and starts over if the server is restarted" {
  with_file(colors(), () => {
    viewer = start_command(panel_command())
    wait(3s)
    first = serve("{colors_options} --fps 1")
    wait(1s)
    first.signal(:kill)
    _ = serve("{colors_options} --fps 5")
    expect viewer.wait_for_exit(19s) == 0
    expect viewer.stdout() == showing("big-red big-green").stdout + showing(colors_pictures).stdout
    expect viewer.stderr() == "the server went silent, so the panel is joining again\n"
  })
}

test "a panel with too few slots is turned away" {
  with_file(colors(), () => {
    _ = serve("{colors_options} --fps 5")
    expect run_command(panel_command(slots: 1)) == refusal("the server needs a panel with 2 slots")
  })
}

test "on a terminal, a panel draws its frames" {
  with_file(colors(), () => {
    _ = serve("{colors_options} --fps 5")
    expect run_command(panel_command(), has_terminal: true).stdout.count("0;0;255m▀") == 200
  })
}

// The checksums were worked out with zlib.
test "a cut whose loads are lost again and again doesn't then wait for one tile at a time" {
  (losses, limit_ms) = each((1, 200), (2, 3500), (3, 10_000))
  cut_tiles = source.parse(cut_file()).tiles.last_items(24).map(pixels => copy pixels)
  with_file(cut_file(), () => {
    serving = serve("--slots 25 --fps 30 --link 1000000 --round-trip 200ms")
    viewer = tasks.cancel_when(
      () => run_command(panel_command(25, relay.port_for_panel)),
      () => relay.run_losing(1_000_000, 200ms, bytes => {
        some(:load(load)) = wire.decode_to_panel(bytes)?.message else return 0
        if cut_tiles.has(load.pixels) { losses } else { 0 }
      }),
    )

    expect serving.stdout().contains("Every frame is on time.")
    expect viewer.stdout.lines().map(line => line[8..16]) == ["9c52eefd", "dfa6b0dd", "876479c7"]
    (numbers, delay_ms) = late_frames(viewer.stdout)
    expect numbers == [2] and delay_ms < limit_ms
  })
}

// The forecast comes true (rule 6).

test "the frame that the server warned of is the one that's late, and it's still shown" {
  with_file(colors(), () => {
    serving = serve("{colors_options} --fps 20")
    lines = run_command(panel_command()).stdout.lines().map(line => copy line)
    expect serving.stdout().contains("1 passage would outrun the link:\n  frame 2 at")
    expect lines.map(line => line.contains("late")) == [false, false, true, false]
    expect lines.map(line => "{line[..16]}\n").join("") == showing(colors_pictures).stdout
  })
}

test "the sample is late only within the passage that's forecast, and by no more" {
  with_file(illusions(), () => {
    serving = serve("--slots 8 --fps 20 --link 19200")
    output = run_command(panel_command(slots: 8)).stdout
    expect serving.stdout().contains("frames 17 to 32 at 0:06.800 to 0:08.300: 9 late, by 590 ms")
    (numbers, total) = late_frames(output)
    expect output.lines().size == 33 and numbers.all(number => 17 <= number <= 32)
    expect 0 < total <= 590
  })
}

// The real timers count whole milliseconds. In the last two cases that's enough to put a report
// behind another, which takes 56 ms at their speed.
test "over a slow link, the frames that are late are just those that were forecast" {
  (slots, fps, speed, round_trip, slack) = each(
    (12, 17, 19_200, 10ms, 0ms),
    (12, 20, 19_200, 10ms, 1ms),
    (8, 20, 19_200, 10ms, 1ms),
    (6, 50, 9600, 100ms, 1ms),
    (8, 100, 100_000, 40ms, 1ms),
    (7, 2, 9600, 990ms, 1ms),
    (6, 1000, 9600, 0ms, 56ms),
    (7, 2, 9600, 1s, 56ms),
  )
  animation = Frozen.of(source.parse(illusions()))
  rehearsed = rehearsal.play(Setup.new(animation, slots, Link { speed, round_trip }, fps)).frames
  with_file(illusions(), () => {
    _ = serve("--slots {slots} --fps {fps} --link {speed} --round-trip {round_trip}")
    viewer = tasks.cancel_when(
      () => run_command(panel_command(slots, relay.port_for_panel)),
      () => relay.run(speed, round_trip),
    )

    expect viewer.stdout.lines().size == 33
    for number, line in viewer.stdout.lines() {
      (_, delay_ms) = late_frames(line)
      expected = rehearsed[number].late_by.round_up(1ms)
      expect (delay_ms > 0) == (expected > 0s) and (1ms * delay_ms - expected).abs() <= slack
    }
  })
}

// Several laps (rule 8).

test "serve forecasts the laps, and its welcome counts the whole run's frames" {
  (time, first_line, frame_count) = each(
    ("1300ms", "4 frames and 4 tiles in 3 laps, lasting 0:01.600 at 5 fps.", u32(8)),
    ("1200ms", "4 frames and 4 tiles in 2 laps, lasting 0:01.200 at 5 fps.", 6),
  )
  with_file(letters(short_run), () => {
    expect serve("{easy_options} --slots 2 --for {time}").stdout().lines()[0] == first_line
    expect welcomed_frame_count() == frame_count
  })
}

test "panels that join in different laps each show the whole run, on time" {
  with_file(letters(short_run), () => {
    _ = serve("{easy_options} --slots 2 --for 1300ms")
    for result in three_panels(500ms) { expect result == showing(short_run_pictures) }
  })
}

// Going dark (rule 9).

test "the welcome counts the dark frame, and a panel shows it after the last lap" {
  with_file(letters("a a,b b,c c"), () => {
    _ = serve("{easy_options} --slots 2 --laps 2 --end-dark")
    expect welcomed_frame_count() == 7
    expect run_command(panel_command()) == showing("red green blue red green blue black")
  })
}

test "panels that play at the same time each go dark after the closing" {
  with_file(letters(short_run), () => {
    serving = serve("{easy_options} --slots 2 --for 1300ms --end-dark")
    expect serving.stdout().starts_with(
      "4 frames and 4 tiles in 3 laps, lasting 0:01.600 at 5 fps.\nIt needs 2 of the 2 slots, makes 5 loads,"
    )
    for result in three_panels(500ms) { expect result == showing("{short_run_pictures} black") }
  })
}

test "the dark frame comes even if the last frame is black" {
  with_file(letters("b b,a a", color_of_a: "000000"), () => {
    _ = serve("{easy_options} --slots {each(2, 3)} --end-dark")
    expect run_command(panel_command()) == showing("green black black")
  })
}

test "a last frame with a black tile needs no further slot to end dark" {
  with_file(letters("a b", color_of_a: "000000"), () => {
    serving = serve("{easy_options} --slots 2 --end-dark")
    expect serving.stdout().contains("It needs 2 of the 2 slots, makes 2 loads,")
    expect run_command(panel_command()).stdout.ends_with("frame 1 {checksum_of("black")}\n")
  })
}

test "a black tile of the file's that no frame uses is loaded for the dark frame" {
  with_file(twins, () => {
    expect serve("{easy_options} --slots 2 --end-dark").stdout().lines()[..2] == [
      "1 frame and 2 tiles, lasting 0:00.600 at 5 fps.",
      "It needs 2 of the 2 slots, makes 2 loads, and starts after 29 ms.",
    ]
    expect run_command(panel_command(slots: 256)) == showing("red black")
  })
}
