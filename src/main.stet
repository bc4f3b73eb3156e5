import cli
import io
import net
import serving
import settings
import tasks
import ./client
import ./forecast { Forecast }
import ./laps { LapCount, Length }
import ./link { Link }
import ./panel
import ./screen
import ./server
import ./setup { Setup }
import ./source
import ./speed
import ./wire
import ./wording

// Streams a tiled animation to light panels that have few tile slots.
type Command =
  | check(file: cli.File, Playback)          // list the passages that would outrun the link
  | serve(file: cli.File, Listen, Playback)  // play an animation to each panel that joins
  | panel(Controller)                        // act as a panel, and draw on the terminal

data Playback {
  slots: panel.SlotCount,             // how many tiles a panel holds
  fps: wire.Fps,                      // frames a second
  link: link.BitsPerSecond,           // each panel's link, in bits a second
  round_trip: link.RoundTrip = 10ms,  // the link's delay, there and back
  laps: LapCount?,                    // how many laps to play, if not one
  time: PlayTime?,                    // play whole laps for at least this long, such as 90s or 10h
  end_dark: Bool,                     // show one black frame when the run is over
} where laps is none or time is none, "give --laps or --for, and not both"

type PlayTime = Duration where it > 0s

data Listen {
  listen: net.Address,  // the UDP address that panels call
}

data Controller {
  server: settings.Peer,   // the server's HOST:PORT
  slots: panel.SlotCount,  // how many tiles this panel holds
}

Command is cli.Cli
Controller is cli.Cli
Listen is cli.Cli
Playback is cli.Cli { laps as "--laps N", time as "--for TIME" }

fn Playback.length(self) -> Length {
  if @time is some(time) { :at_least(time) } else { :laps(@laps else 1) }
}

fn load_setup(path: Path, playback: Playback) -> Setup {
  claim if succeeds { result.run.animation.ends_dark() == playback.end_dark }

  animation = source.parse(io.read_text(path))
  Setup.new(
    Frozen.of(if playback.end_dark { animation.with_dark_frame() } else { animation }),
    playback.slots,
    Link { speed: playback.link, round_trip: playback.round_trip },
    playback.fps,
    playback.length(),
  )
}

fn check(setup: Setup) -> u8 {
  claim result == if Forecast.of(setup).passages.is_empty() { 0 } else { 1 }
  claim every line in wording.lines(Forecast.of(setup), setup) { Console.print(line) called }

  outlook = Forecast.of(setup)
  for line in wording.lines(outlook, setup) { Console.print(line) }
  if outlook.passages.is_empty() { return 0 }

  Console.print(match speed.slower_speed(setup) {
    some(fps) => "It would keep time at {fps} fps."
    none => "It wouldn't keep time even at 1 fps."
  })

  1
}

// Staff see the forecast before any panel can join, but late passages are theirs to accept.
fn serve(setup: Setup, address: net.Address) -> u8 {
  for line in wording.lines(Forecast.of(setup), setup) { Console.print(line) }

  _serving = serving.begin()
  socket = net.listen_udp(address.host, address.port)
  Console.line("listening on {address}")
  tasks.cancel_when(() => server.serve(socket, setup), () => { _ = Signal.wait_for_term() })
  0
}

fn act_as_panel(address: settings.Peer, slots: panel.SlotCount) -> u8 {
  is_terminal = Terminal.is_terminal(:output)
  client.play(address.host, address.port, slots, (lit, change) => {
    if not is_terminal { return Console.print(screen.summary(lit.picture(), change)) }
    if change.number == 0 { Console.print(screen.clear) }
    Console.print(screen.drawing(lit.picture(), lit.welcome.shape))
  })

  0
}

fn carry_out(command: Command) -> u8 {
  match command {
    :check(file, playback) => check(load_setup(file.path(), playback))
    :serve(file, Listen { listen }, playback) => serve(load_setup(file.path(), playback), listen)
    :panel(controller) => act_as_panel(controller.server, controller.slots)
  }
}

fn main() -> u8 {
  command = cli.read<Command>("tiles") catch e { return cli.report(e) }
  carry_out(command) catch e { io.report(2, "tiles: {e}") }
}
