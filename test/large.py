#!/usr/bin/env python3
"""Runs the built program on an hour of animation, and on the largest tiles, grid and slot count."""
import os, random, subprocess, time, zlib

PROGRAM, ADDRESS = os.environ["PROGRAM"], f"127.0.0.1:{os.environ['PORT']}"
rng = random.Random(1)


def write_animation(name, side, columns, rows, tile_count, frames):
    """Returns each tile's pixels."""
    tiles = ["".join(rng.choices("01", k=side * side)) for _ in range(tile_count)]
    with open(name, "w") as out:
        out.write(f"tile-size {side} {side}\ngrid {columns} {rows}\ncolor 0 000000\ncolor 1 ffffff\n")
        for number, tile in enumerate(tiles):
            out.write(f"tile {number}\n")
            out.writelines(tile[y * side:][:side] + "\n" for y in range(side))
        for frame in frames:
            out.write("frame\n")
            out.writelines(" ".join(map(str, frame[y * columns:][:columns])) + "\n" for y in range(rows))
    return [b"".join(b"\xff\xff\xff" if dot == "1" else b"\0\0\0" for dot in tile) for tile in tiles]


def an_hour():
    """A new tile comes in each second, except in the one second where 6 come in every frame."""
    def frames():
        first = 0
        for number in range(108_000):
            first += 6 if 54_000 <= number < 54_030 else number % 30 == 0
            yield [first + (cell + number) % 16 for cell in range(64)]

    write_animation("hour.tiles", 8, 8, 8, 4000, frames())
    began = time.monotonic()
    options = "--slots 48 --fps 30 --link 250000".split()
    result = subprocess.run([PROGRAM, "check", "hour.tiles", *options], capture_output=True, text=True)
    print(f"{result.stdout}That took {time.monotonic() - began:.1f} s.")
    assert result.returncode == 1 and "lasting 60:00.000" in result.stdout
    assert "1 passage would outrun the link:\n  frames 540" in result.stdout


def the_largest_frames():
    frames = []
    for _ in range(100):
        tiles = rng.sample(range(1000), 128)
        frames.append(tiles + rng.choices(tiles, k=1200 - 128))
    pixels = write_animation("wide.tiles", 20, 40, 30, 1000, frames)
    checksums = [f"{zlib.crc32(b''.join(pixels[tile] for tile in frame)):08x}" for frame in frames]

    options = f"--listen {ADDRESS} --slots 256 --fps 30 --link 50000000 --round-trip 1ms".split()
    server = subprocess.Popen([PROGRAM, "serve", "wide.tiles", *options], stdout=subprocess.DEVNULL)
    command = [PROGRAM, "panel", "--server", ADDRESS, "--slots", "256"]
    panels = [subprocess.Popen(command, stdout=subprocess.PIPE, text=True) for _ in range(3)]
    try:
        for panel in panels:
            lines = panel.communicate(timeout=120)[0].splitlines()
            assert panel.returncode == 0 and [line.split()[2] for line in lines] == checksums
    finally:
        for process in [server, *panels]:
            process.terminate()
            process.wait()


an_hour()
the_largest_frames()
