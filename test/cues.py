#!/usr/bin/env python3
"""Plays cues on large walls, and times long shows with cues on slow ones."""
import itertools
import os
import pathlib
import random
import subprocess
import zlib

import noise

DARK, BRIGHT = b"\xff", b"\0"


def moving_dot(picture, count):
    for i in range(1, count + 1):
        yield picture[: i % 56] + bytes([picture[i % 56] ^ 0x80]) + picture[i % 56 + 1 :]


def turning_over(size, count, cue_count):
    """Each cue turns the whole wall over, after a dot has moved about on it."""
    before, after = DARK * (size[0] * size[1] // 8), BRIGHT * (size[0] * size[1] // 8)
    for _ in range(cue_count):
        yield from moving_dot(before, count - 1)
        yield after
        before, after = after, before


def play(size, panels, limit, frames, sheet):
    """Returns a checksum of the pulses and the report, and the seconds of computing."""
    wall = f"limit {limit}\ncoil 250mA\npulse 1ms\nturn 70ms\npanel {panels}\n"
    pathlib.Path("wall").write_text(wall)
    pathlib.Path("cues").write_text(sheet)
    command = [os.environ["PROGRAM"], *"wall - --fps 30 --cues cues --pulses /dev/stdout".split()]
    with open("out", "wb") as out:
        child = subprocess.Popen(command, stdin=subprocess.PIPE, stdout=out)
    with child.stdin:
        child.stdin.writelines(b"P4 %d %d\n" % size + frame for frame in frames)
    _, status, usage = os.wait4(child.pid, 0)
    assert status == 0, (panels, limit, sheet)
    return zlib.crc32(pathlib.Path("out").read_bytes()), usage.ru_utime


# The frames before the first cue are rehearsed, and the second is as late as a cue can be.
noise.write_frames()
pathlib.Path("cues").write_text(f"4 at 1s\n{noise.FRAMES} at 24h hold 1h\n")
for panels in [noise.SMALL_PANELS, noise.ONE_PANEL]:
    noise.write_wall(panels, pulse="10us")
    command = [os.environ["PROGRAM"], "wall", "noise.pbm", "--cues", "cues"]
    report = subprocess.check_output(command, text=True, timeout=120)
    assert " in 90000s: " in report and report.count("(cue): on time, first pulse") == 2, report

# The checksums come from rehearsing the cue in full after every frame that's near it.
slow = []
for size, panels, limit, count, sheet, expected in [
    ((448, 256), "448x256 dots 1", "400A", 9000, "9000 at 300s\n18000 at 600s", 0x8194E431),
    ((1904, 1088), "28x16 repeat 68x68 dots 8", "6A", 3600, "3600 at 120s", 0xDE3A956F),
    ((448, 256), "28x16 repeat 16x16 dots 1", "1A", 9000, "9000 at 300s", 0x2F73B075),
]:
    frames = turning_over(size, count, sheet.count("at"))
    checksum, seconds = play(size, panels, limit, frames, sheet)
    assert checksum == expected, (panels, checksum)
    if seconds >= 5:
        slow.append(f"{panels}: {seconds:.0f} s")
assert not slow, slow

# A cue is planned as quickly if it's hopeless, just late or on time, whatever comes before it.
random.seed(1)
AREA = 448 * 256 // 8
speckles = [random.randbytes(AREA) for _ in range(7)]
WALLS = [
    ("448x256 dots 1", "400A"),
    ("448x256 dots 2", "500mA"),
    ("224x128 repeat 2x2 dots 8", "250mA"),
    ("28x16 repeat 16x16 dots 8", "500mA"),
]
SCENES = {
    "dot": lambda count: moving_dot(DARK * AREA, count),
    "dot on twos": lambda count: (dot for dot in moving_dot(speckles[0], count) for _ in range(2)),
    "noise": lambda count: itertools.cycle(speckles[1:]),
    "wipe": lambda count: ((BRIGHT * (AREA * i // count)).ljust(AREA, DARK) for i in range(count)),
}
for wall, scene, time in itertools.product(WALLS, SCENES, [20, 55, 110, 150]):
    count = 30 * time
    cue = random.choice([BRIGHT * AREA, speckles[1]])
    frames = itertools.chain(itertools.islice(SCENES[scene](count), count - 1), [cue])
    _, seconds = play((448, 256), *wall, frames, f"{count} at {time}s")
    assert seconds < 5, (wall, scene, time, seconds)
