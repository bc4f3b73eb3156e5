#!/usr/bin/env python3
"""Times the built program's forecasts of long runs."""
import random, re, resource, time
from support import check, serving, write_animation

LIMIT_SECONDS = 20  # for a run of twelve hours


def numbered_tiles(count):
    return [f"{tile:016b}" + "1" * 48 for tile in range(count)]


def repeated_across(grid, tiles):
    cell_count = grid[0] * grid[1]
    return (list(tiles) * (cell_count // len(tiles) + 1))[:cell_count]


def write_drift(on_screen):
    frames, first = [], 0
    for number in range(3600):
        first += (number % 15 == 0) + 4 * (3500 <= number < 3530)
        tiles = [(first + (number + cell) % on_screen) % 360 for cell in range(on_screen)]
        frames.append((1, repeated_across((40, 30), tiles)))
    write_animation("drift.tiles", 8, (40, 30), numbered_tiles(360), frames)


def a_day_with_a_late_passage():
    write_drift(48)
    assert check("drift.tiles", "--slots 64 --fps 60 --link 900000 --for 12h", LIMIT_SECONDS) == (1, [
        "3,600 frames and 360 tiles in 720 laps, lasting 720:00.000 at 60 fps.",
        "It needs 53 of the 64 slots, makes 259,247 loads, and starts after 252 ms.",
        "720 passages would outrun the link:",
        "  frames 3508 to 3528 at 0:58.466 to 0:58.800: 11 late, by 80 ms in all (lap 1, and 719 more like it)",
        "It would keep time at 50 fps.",
    ])


def a_day_with_many_tiles_on_screen():
    write_drift(200)
    options = "--slots 256 --fps 60 --link 2000000 --for 12h"
    forecast = [
        "3,600 frames and 360 tiles in 720 laps, lasting 720:00.000 at 60 fps.",
        "It needs 205 of the 256 slots, makes 259,399 loads, and starts after 318 ms.",
        "Every frame is on time.",
    ]
    assert check("drift.tiles", options, LIMIT_SECONDS) == (0, forecast)
    began = time.monotonic()
    with serving("drift.tiles", options) as lines:
        seconds = time.monotonic() - began
        assert lines == forecast and seconds < LIMIT_SECONDS, (lines, seconds)


def a_day_of_slides():
    frames = [(beats, range(128 * n, 128 * n + 128)) for n, beats in enumerate([3599, 1, 3599, 1])]
    write_animation("slides.tiles", 8, (16, 8), numbered_tiles(512), frames)
    assert check("slides.tiles", "--slots 256 --fps 60 --link 460800 --laps 360", LIMIT_SECONDS) == (1, [
        "4 frames and 512 tiles in 360 laps, lasting 720:00.000 at 60 fps.",
        "It needs 256 of the 256 slots, makes 184,320 loads, and starts after 1,169 ms.",
        "719 passages would outrun the link:",
        "  frame 2 at 1:00.000: late by 576 ms (lap 1, and 359 more like it)",
        "  frame 0 at 2:00.000: late by 576 ms (lap 2, and 358 more like it)",
        "It would keep time at 1 fps.",
    ])


def drawn_run(rng):
    """Writes a pattern of any kind, and returns the options, frames and seconds of a long run of it."""
    columns, rows = rng.choice([(16, 8), (16, 16), (40, 30)])
    on_screen = min(rng.choice([1, 8, 48, 128, 240]), columns * rows)
    new_tiles = min(rng.choice([1, 4, 128]), on_screen, 256 - on_screen)
    frames_apart, beats, fps = rng.choice([1, 20]), rng.choice([1, 1, 500]), rng.choice([5, 60, 1000])
    there_and_back = [min(number, 600 - number) // frames_apart * new_tiles for number in range(600)]
    frames = [[(first + cell) % 600 for cell in range(on_screen)] for first in there_and_back]
    frames = [(beats, repeated_across((columns, rows), tiles)) for tiles in frames]
    write_animation("drawn.tiles", 8, (columns, rows), numbered_tiles(600), frames)

    slots = rng.choice([on_screen + new_tiles, 256])
    laps = min(100_000 // (600 + 600 * new_tiles // frames_apart) + 2, 10_000_000 // (600 * beats))
    options = f"--slots {slots} --fps {fps} --laps {laps} --link {10 ** rng.randint(5, 9)}"
    return f"{options} --round-trip {rng.choice([1, 10, 200])}ms", 600 * laps, 600 * laps * beats / fps


def processor_seconds():
    usage = resource.getrusage(resource.RUSAGE_CHILDREN)
    return usage.ru_utime + usage.ru_stime


def any_run_costs_microseconds_for_each_frame_load_and_second():
    """The limit is about ten times what it should take, so that a slow machine passes."""
    rng, too_slow = random.Random(1), []
    for _ in range(40):
        options, frames, seconds = drawn_run(rng)
        before = processor_seconds()
        with serving("drawn.tiles", options) as lines:
            forecast = "\n".join(lines).replace(",", "")
        spent = processor_seconds() - before
        loads = int(re.search(r"makes (\d+) load", forecast)[1])
        seconds += sum(map(int, re.findall(r"by (\d+) ms", forecast))) / 1000
        limit = 0.2 + (8 * frames + 12 * loads + 2 * seconds) / 1e6
        if spent > limit:
            too_slow.append(f"{options} took {spent:.1f} s, and may take {limit:.1f} s")
    assert not too_slow, "\n".join([f"{len(too_slow)} runs were too slow:", *too_slow])


any_run_costs_microseconds_for_each_frame_load_and_second()
a_day_with_a_late_passage()
a_day_with_many_tiles_on_screen()
a_day_of_slides()
