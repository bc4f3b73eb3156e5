import cli
import io
import ./source

// Streams a tiled animation to light panels that have few tile slots.
type Command =
  | check(file: cli.File)  // describe an animation

Command is cli.Cli

fn check(path: Path) {
  show = source.parse(io.read_text(path))
  Console.print(
    "{show.frames.size} frames, {show.tiles.size} tiles, {show.slots_needed()} slots needed"
  )
}

fn main() -> u8 {
  command = cli.read<Command>("tiles") catch e { return cli.report(e) }
  match command {
    :check(file) => check(file.path()) catch e { return io.report(2, "tiles: {e}") }
  }

  0
}
