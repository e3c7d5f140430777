#!/usr/bin/env python3
"""Plays noise on a wall of two million dots, and checks its flips and its current."""
import os
import subprocess

import noise

# Every frame is marked, so the flips have to be exactly the dots that differ from frame to frame.
dark = (1 << noise.WIDTH * noise.HEIGHT) - 1
pictures = [dark] + [int.from_bytes(frame, "big") for frame in noise.write_frames()]
changes = sum(bin(before ^ after).count("1") for before, after in zip(pictures, pictures[1:]))

for panels in [noise.SMALL_PANELS, noise.ONE_PANEL]:
    noise.write_wall(panels, pulse="10us")
    options = f"wall noise.pbm --mark 1-{noise.FRAMES} --gif out.gif --wav out.wav".split()
    report = subprocess.check_output([os.environ["PROGRAM"], *options], text=True, timeout=120)
    totals, power = report.splitlines()[:2]
    assert totals.endswith(" 0 skipped") and power.startswith(f"{changes:,} flips"), report
    assert float(power.split()[-3].rstrip("A")) <= 4000, report
