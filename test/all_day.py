#!/usr/bin/env python3
"""Runs the built program on runs that last all day, and on the longest that's allowed."""
import pathlib, random, socket, struct
from support import HOST, PORT, check, serving, write_animation

EXAMPLE = pathlib.Path(__file__).parent.parent / "examples" / "illusions.tiles"


def ten_hours_of_the_example(option, loads):
    code, lines = check(EXAMPLE, f"--slots 12 --link 19200 --fps 20 --for 10h {option}")
    assert code == 1 and lines == [
        "33 frames and 25 tiles in 3,871 laps, lasting 600:00.300 at 20 fps.",
        f"It needs 6 of the 12 slots, makes {loads} loads, and starts after 1,156 ms.",
        "3,871 passages would outrun the link:",
        "  frames 19 to 20 at 0:07.000 to 0:07.100: 2 late, by 110 ms in all (lap 1, and 3,870 more like it)",
        "It would keep time at 17 fps.",
    ], (code, lines)


def the_most_laps_of_the_example():
    code, lines = check(EXAMPLE, "--slots 12 --link 19200 --fps 20 --laps 53763")
    assert code == 1 and "in 53,763 laps, lasting 8333:15.900" in lines[0], (code, lines)


def the_most_beats_and_a_dark_frame():
    write_animation("still.tiles", 1, (2, 1), ["a"], [(50_000, [0, 0])], colors={"a": "ff0000"})
    for laps, expected in [(200, 0), (201, 2)]:
        code, lines = check("still.tiles", f"--slots 4 --fps 5 --link 1000000 --laps {laps} --end-dark")
        assert code == expected, (code, lines)


def write_a_minute():
    """A grid of 24 by 12, in which one of the 8 tiles on screen is new every half second."""
    rng = random.Random(1)
    tiles = ["".join(rng.choices("01", k=64)) for _ in range(120)]
    on_screen = [[(number // 15 + i) % 120 for i in range(8)] for number in range(1800)]
    frames = [(1, rng.choices(numbers, k=24 * 12)) for numbers in on_screen]
    write_animation("minute.tiles", 8, (24, 12), tiles, frames)


def twelve_hours_of_a_minute():
    write_a_minute()
    with serving("minute.tiles", "--slots 24 --fps 30 --link 250000 --for 12h") as forecast:
        assert forecast[0] == "1,800 frames and 120 tiles in 720 laps, lasting 720:00.000 at 30 fps.", forecast
        assert forecast[2:] == ["Every frame is on time."], forecast
        with socket.socket(socket.AF_INET, socket.SOCK_DGRAM) as panel:
            panel.settimeout(30)
            panel.sendto(b"TH" + bytes(8) + struct.pack(">H20x", 24), (HOST, PORT))
            assert struct.unpack(">I", panel.recv(2000)[28:]) == (1_296_000,)


ten_hours_of_the_example("", "96,775")
ten_hours_of_the_example("--end-dark", "96,776")
the_most_laps_of_the_example()
the_most_beats_and_a_dark_frame()
twelve_hours_of_a_minute()
