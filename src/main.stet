import cli
import io
import net
import serving
import tasks
import ./forecast { Forecast }
import ./link { Link }
import ./panel
import ./server
import ./setup { Setup }
import ./source
import ./wire

// Streams a tiled animation to light panels that have few tile slots.
type Command =
  | check(file: cli.File, Playback)          // list the passages that would outrun the link
  | serve(file: cli.File, Listen, Playback)  // play an animation to each panel that joins

data Playback {
  slots: panel.SlotCount,             // how many tiles a panel holds, from 1 to 256
  fps: wire.Fps,                      // frames a second, from 1 to 1000
  link: link.BitsPerSecond,           // the speed of each panel's link, from 9600 bits a second
  round_trip: link.RoundTrip = 10ms,  // the link's delay, there and back, up to 1s
}

data Listen {
  listen: net.Address,  // the UDP address that panels call
}

Command is cli.Cli
Listen is cli.Cli
Playback is cli.Cli

fn load_setup(path: Path, playback: Playback) -> Setup {
  show = Frozen.of(source.parse(io.read_text(path)))
  Setup.new(
    show,
    playback.slots,
    Link { speed: playback.link, round_trip: playback.round_trip },
    playback.fps,
  )
}

fn check(setup: Setup) -> u8 {
  outlook = Forecast.of(setup)
  for line in outlook.lines(setup) { Console.print(line) }
  if outlook.passages.is_empty() { return 0 }

  Console.print(match forecast.slower_speed(setup) {
    some(fps) => "It would keep time at {fps} fps."
    none => "It wouldn't keep time even at 1 fps."
  })

  1
}

// Staff see the forecast before any panel can join, but late passages are theirs to accept.
fn serve(setup: Setup, address: net.Address) -> u8 {
  for line in Forecast.of(setup).lines(setup) { Console.print(line) }

  _serving = serving.begin()
  socket = net.listen_udp(address.host, address.port)
  Console.line("listening on {address}")
  tasks.cancel_when(() => server.serve(socket, setup), () => { _ = Signal.wait_for_term() })
  0
}

fn run(command: Command) -> u8 {
  match command {
    :check(file, playback) => check(load_setup(file.path(), playback))
    :serve(file, Listen { listen }, playback) => serve(load_setup(file.path(), playback), listen)
  }
}

fn main() -> u8 {
  command = cli.read<Command>("tiles") catch e { return cli.report(e) }
  run(command) catch e { io.report(2, "tiles: {e}") }
}
