"""Noise, the hardest picture to group, on a wall of two million dots. Several scripts play it."""
import pathlib
import random

WIDTH, HEIGHT, FRAMES = 1904, 1088, 6
SMALL_PANELS, ONE_PANEL = "28x16 repeat 68x68 dots 8", "1904x1088 dots 64"


def write_frames():
    """Writes noise.pbm, and returns each frame's dots."""
    rng = random.Random(1)
    frames = [rng.randbytes(WIDTH // 8 * HEIGHT) for _ in range(FRAMES)]
    with open("noise.pbm", "wb") as file:
        file.writelines(b"P4 %d %d\n" % (WIDTH, HEIGHT) + frame for frame in frames)
    return frames


def write_wall(panels, pulse):
    wall = f"limit 4000A\ncoil 250mA\npulse {pulse}\nturn 70ms\npanel {panels}\n"
    pathlib.Path("wall").write_text(wall)
