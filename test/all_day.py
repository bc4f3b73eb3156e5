#!/usr/bin/env python3
"""Runs the built program on runs that last all day, and on the longest that's allowed."""
import os, pathlib, random, socket, struct, subprocess

PROGRAM, PORT = os.environ["PROGRAM"], int(os.environ["PORT"])
EXAMPLE = pathlib.Path(__file__).parent.parent / "examples" / "illusions.tiles"


def check(path, options):
    return subprocess.run([PROGRAM, "check", path, *options.split()], capture_output=True, text=True)


def ten_hours_of_the_example(option, loads):
    result = check(EXAMPLE, f"--slots 12 --link 19200 --fps 20 --for 10h {option}")
    assert result.returncode == 1 and result.stdout.splitlines() == [
        "33 frames and 25 tiles in 3,871 laps, lasting 600:00.300 at 20 fps.",
        f"It needs 6 of the 12 slots, makes {loads} loads, and starts after 1,156 ms.",
        "3,871 passages would outrun the link:",
        "  frames 19 to 20 at 0:07.000 to 0:07.100: 2 late, by 110 ms in all (lap 1, and 3,870 more like it)",
        "It would keep time at 17 fps.",
    ], result


def the_most_laps_of_the_example():
    result = check(EXAMPLE, "--slots 12 --link 19200 --fps 20 --laps 53763")
    assert result.returncode == 1 and "in 53,763 laps, lasting 8333:15.900" in result.stdout, result


def the_most_beats_and_a_dark_frame():
    pathlib.Path("still.tiles").write_text("tile-size 1 1\ngrid 2 1\ncolor a ff0000\ntile a\na\nframe 50000\na a\n")
    for laps, code in [(200, 0), (201, 2)]:
        result = check("still.tiles", f"--slots 4 --fps 5 --link 1000000 --laps {laps} --end-dark")
        assert result.returncode == code, result


def write_a_minute():
    """A grid of 24 by 12, in which one of the 8 tiles on screen is new every half second."""
    rng = random.Random(1)
    with open("minute.tiles", "w") as out:
        out.write("tile-size 8 8\ngrid 24 12\ncolor 0 000000\ncolor 1 ffffff\n")
        for tile in range(120):
            out.write(f"tile {tile}\n")
            out.writelines("".join(rng.choices("01", k=8)) + "\n" for _ in range(8))
        for number in range(1800):
            tiles = [str((number // 15 + i) % 120) for i in range(8)]
            out.write("frame\n")
            out.writelines(" ".join(rng.choices(tiles, k=24)) + "\n" for _ in range(12))


def twelve_hours_of_a_minute():
    write_a_minute()
    options = f"--listen 127.0.0.1:{PORT} --slots 24 --fps 30 --link 250000 --for 12h".split()
    server = subprocess.Popen([PROGRAM, "serve", "minute.tiles", *options], stdout=subprocess.PIPE, text=True)
    try:
        lines = [server.stdout.readline() for _ in range(4)]
        assert lines[0] == "1,800 frames and 120 tiles in 720 laps, lasting 720:00.000 at 30 fps.\n", lines
        assert lines[2] == "Every frame is on time.\n" and lines[3].startswith("listening"), lines
        with socket.socket(socket.AF_INET, socket.SOCK_DGRAM) as panel:
            panel.settimeout(30)
            panel.sendto(b"TH" + bytes(8) + struct.pack(">H20x", 24), ("127.0.0.1", PORT))
            assert struct.unpack(">I", panel.recv(2000)[28:]) == (1_296_000,)
    finally:
        server.terminate()
    assert server.wait(10) == 0


ten_hours_of_the_example("", "96,775")
ten_hours_of_the_example("--end-dark", "96,776")
the_most_laps_of_the_example()
the_most_beats_and_a_dark_frame()
twelve_hours_of_a_minute()
