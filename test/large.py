#!/usr/bin/env python3
"""Runs the built program on an hour of animation, and on the largest tiles, grid and slot count."""
import random, subprocess, time, zlib
from support import HOST, PORT, PROGRAM, check, serving, write_animation

rng = random.Random(1)


def drawn_tiles(count, side):
    return ["".join(rng.choices("01", k=side * side)) for _ in range(count)]


def an_hour():
    """A new tile comes in each second, except in the one second where 6 come in every frame."""
    def frames():
        first = 0
        for number in range(108_000):
            first += 6 if 54_000 <= number < 54_030 else number % 30 == 0
            yield 1, [first + (cell + number) % 16 for cell in range(64)]

    write_animation("hour.tiles", 8, (8, 8), drawn_tiles(4000, 8), frames())
    began = time.monotonic()
    code, lines = check("hour.tiles", "--slots 48 --fps 30 --link 250000")
    print(*lines, f"That took {time.monotonic() - began:.1f} s.", sep="\n")
    assert code == 1 and "lasting 60:00.000" in lines[0]
    assert lines[2] == "1 passage would outrun the link:" and lines[3].startswith("  frames 540")


def the_largest_frames():
    frames = []
    for _ in range(100):
        tiles = rng.sample(range(1000), 128)
        frames.append(tiles + rng.choices(tiles, k=1200 - 128))
    drawings = drawn_tiles(1000, 20)
    write_animation("wide.tiles", 20, (40, 30), drawings, [(1, frame) for frame in frames])
    pixels = [b"".join(b"\xff\xff\xff" if dot == "1" else b"\0\0\0" for dot in tile) for tile in drawings]
    checksums = [f"{zlib.crc32(b''.join(pixels[tile] for tile in frame)):08x}" for frame in frames]

    # The panels are on before the server is, so their first hellos are refused.
    command = [PROGRAM, "panel", "--server", f"{HOST}:{PORT}", "--slots", "256"]
    panels = [subprocess.Popen(command, stdout=subprocess.PIPE, text=True) for _ in range(3)]
    try:
        with serving("wide.tiles", "--slots 256 --fps 30 --link 50000000 --round-trip 1ms"):
            for panel in panels:
                lines = panel.communicate(timeout=120)[0].splitlines()
                assert panel.returncode == 0 and [line.split()[2] for line in lines] == checksums
    finally:
        for panel in panels:
            panel.terminate()
            panel.wait()


an_hour()
the_largest_frames()
