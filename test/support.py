"""What the scripts here share. It has no #! line, so it isn't run as a script itself."""
import contextlib, os, subprocess

PROGRAM, PORT = os.environ["PROGRAM"], int(os.environ["PORT"])
HOST = "127.0.0.1"
BLACK_AND_WHITE = {"0": "000000", "1": "ffffff"}


def write_animation(path, side, grid, tiles, frames, colors=BLACK_AND_WHITE, lap=None):
    """Each tile is a string with a character for each pixel, and each frame is its beats and the
    number of the tile in each cell. A lap is its first frame and the first of the closing."""
    columns, rows = grid
    marks = {lap[0]: "loop\n", lap[1]: "end\n"} if lap else {}
    with open(path, "w") as out:
        out.write(f"tile-size {side} {side}\ngrid {columns} {rows}\n")
        out.writelines(f"color {character} {digits}\n" for character, digits in colors.items())
        for number, tile in enumerate(tiles):
            out.write(f"tile {number}\n")
            out.writelines(tile[y * side:(y + 1) * side] + "\n" for y in range(side))
        for number, (beats, cells) in enumerate(frames):
            out.write(f"{marks.get(number, '')}frame {beats}\n")
            out.writelines(" ".join(map(str, cells[y * columns:(y + 1) * columns])) + "\n" for y in range(rows))


def check(path, options, timeout=None):
    """Returns the exit code and the lines that were printed."""
    command = [PROGRAM, "check", path, *options.split()]
    result = subprocess.run(command, stdout=subprocess.PIPE, text=True, timeout=timeout)
    return result.returncode, result.stdout.splitlines()


@contextlib.contextmanager
def serving(path, options):
    """Gives the forecast's lines once the server is listening. Afterward, it has to stop cleanly."""
    command = [PROGRAM, "serve", path, "--listen", f"{HOST}:{PORT}", *options.split()]
    server = subprocess.Popen(command, stdout=subprocess.PIPE, text=True)
    try:
        forecast = []
        while not (line := server.stdout.readline()).startswith("listening"):
            assert line, "the server didn't start"
            forecast.append(line.rstrip("\n"))
        yield forecast
    finally:
        server.terminate()
        exit_code = server.wait(10)
    assert exit_code == 0
