import cli
import io
import ./forecast { Forecast }
import ./link { Link }
import ./panel
import ./setup { Setup }
import ./source
import ./wire

// Streams a tiled animation to light panels that have few tile slots.
type Command =
  | check(file: cli.File, Playback)  // list the passages that would outrun the link

data Playback {
  slots: panel.SlotCount,             // how many tiles a panel holds, from 1 to 256
  fps: wire.Fps,                      // frames a second, from 1 to 1000
  link: link.BitsPerSecond,           // the speed of each panel's link, from 9600 bits a second
  round_trip: link.RoundTrip = 10ms,  // the link's delay, there and back, up to 1s
}

Command is cli.Cli
Playback is cli.Cli

fn load_setup(path: Path, playback: Playback) -> Setup {
  show = Frozen.of(source.parse(io.read_text(path)))
  Setup.new(
    show,
    playback.slots,
    Link { speed: playback.link, round_trip: playback.round_trip },
    playback.fps,
  )
}

fn check(setup: Setup) -> u8 {
  outlook = Forecast.of(setup)
  for line in outlook.lines(setup) { Console.print(line) }
  if outlook.passages.is_empty() { return 0 }

  Console.print(match forecast.slower_speed(setup) {
    some(fps) => "It would keep time at {fps} fps."
    none => "It wouldn't keep time even at 1 fps."
  })

  1
}

fn run(command: Command) -> u8 {
  match command {
    :check(file, playback) => check(load_setup(file.path(), playback))
  }
}

fn main() -> u8 {
  command = cli.read<Command>("tiles") catch e { return cli.report(e) }
  run(command) catch e { io.report(2, "tiles: {e}") }
}
