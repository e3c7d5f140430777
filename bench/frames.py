"""Prints a show for bench/wall.txt as raw PBM, in scenes of 300 frames: frames.py [SCENES]."""
import math
import random
import sys

WIDTH, HEIGHT, SCENE = 448, 256, 300
FULL = (1 << WIDTH) - 1

# Each scene yields its frames as lists of rows. A row is a number with a 1 for each bright dot.


def lettering(rng):
    """Four lines of made-up 5x7 letters, six dots to a stroke, scroll at their own speeds."""
    strokes = ["11111", "10001", "10001", "10000", "11110", "01110", "00100", "00001"]
    font = [[rng.choice(strokes) for _ in range(7)] for _ in range(26)] + [["00000"] * 7] * 5
    lines = []
    for _ in range(4):
        text = rng.choices(font, k=50)
        rows = ["".join(dot * 6 for letter in text for dot in letter[y] + "0") for y in range(7)]
        lines.append((rng.randint(1, 4), [0] * 11 + [int(r, 2) for r in rows for _ in range(6)] + [0] * 11))
    for t in range(SCENE):
        yield [row >> (1300 - speed * t) & FULL for speed, rows in lines for row in rows]


def shapes(rng):
    """Balls and boxes drift about."""
    things = [(rng.randint(12, 44), *(rng.uniform(0.01, 0.04) for _ in "xy"), rng.uniform(0, 6)) for _ in range(12)]
    for t in range(SCENE):
        rows = [0] * HEIGHT
        for number, (radius, across, down, phase) in enumerate(things):
            x = round(WIDTH / 2 + (WIDTH / 2 - radius) * math.sin(across * t + phase))
            y = round(HEIGHT / 2 + (HEIGHT / 2 - radius) * math.cos(down * t + 2 * phase))
            for dy in range(-radius, radius):
                half = radius if number % 3 == 0 else math.isqrt(radius * radius - dy * dy)
                rows[y + dy] ^= ((1 << 2 * half) - 1) << (x - half)
        yield rows


def video(rng):
    """A camera pans over soft shades, dithered by noise, so a quarter of the dots change."""
    phase = rng.uniform(0, 6)
    shades = [
        [0.5 + 0.42 * (math.sin(x / 37 + phase) + math.sin(y / 29 + x / 91)) for x in range(WIDTH + SCENE)]
        for y in range(HEIGHT)
    ]
    dithered = [
        [int("".join("01"[rng.random() < shade] for shade in row), 2) for _ in range(4)] for row in shades
    ]
    for t in range(SCENE):
        yield [rng.choice(rows) >> t & FULL for rows in dithered]


def wipes(rng):
    """Each second, a straight or slanted edge turns the whole wall over."""
    for wipe in range(SCENE // 30):
        slant = rng.choice([None, 0, 0.5, 1])
        for t in range(1, 31):
            if slant is None:
                rows = [FULL * (30 * y < HEIGHT * t) for y in range(HEIGHT)]
            else:
                edge = (WIDTH + slant * HEIGHT) * t / 30
                rows = [(1 << max(round(edge - slant * y), 0)) - 1 & FULL for y in range(HEIGHT)]
            yield [row ^ FULL * (wipe % 2) for row in rows]


for scene in range(int(sys.argv[1]) if sys.argv[1:] else 30):
    for rows in [lettering, shapes, video, wipes][scene % 4](random.Random(scene)):
        raster = b"".join((row ^ FULL).to_bytes(WIDTH // 8, "big") for row in rows)
        sys.stdout.buffer.write(b"P4\n%d %d\n" % (WIDTH, HEIGHT) + raster)
