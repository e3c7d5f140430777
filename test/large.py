#!/usr/bin/env python3
"""Plays noise, the hardest picture to group, on a wall of two million dots."""
import os
import random
import subprocess

WIDTH, HEIGHT, FRAMES = 1904, 1088, 6
random.seed(1)
frames = [random.randbytes(WIDTH // 8 * HEIGHT) for _ in range(FRAMES)]
with open("noise.pbm", "wb") as file:
    for frame in frames:
        file.write(b"P4 %d %d\n" % (WIDTH, HEIGHT) + frame)

# Every frame is marked, so the flips have to be exactly the dots that differ from frame to frame.
pictures = [(1 << WIDTH * HEIGHT) - 1] + [int.from_bytes(frame, "big") for frame in frames]
changes = sum(bin(before ^ after).count("1") for before, after in zip(pictures, pictures[1:]))

for panels in ["28x16 repeat 68x68 dots 8", "1904x1088 dots 64"]:
    with open("wall", "w") as file:
        file.write(f"limit 4000A\ncoil 250mA\npulse 10us\nturn 70ms\npanel {panels}\n")
    options = f"wall noise.pbm --mark 1-{FRAMES} --gif out.gif --wav out.wav".split()
    report = subprocess.check_output([os.environ["PROGRAM"], *options], text=True, timeout=120)
    totals, power = report.splitlines()[:2]
    assert totals.endswith(" 0 skipped") and power.startswith(f"{changes:,} flips"), report
    assert float(power.split()[-3].rstrip("A")) <= 4000, report

    # The frames before the first cue are rehearsed, and the second is as late as a cue can be.
    with open("cues", "w") as file:
        file.write(f"4 at 1s\n{FRAMES} at 24h hold 1h\n")
    command = [os.environ["PROGRAM"], "wall", "noise.pbm", "--cues", "cues"]
    report = subprocess.check_output(command, text=True, timeout=120)
    assert " in 90000s: " in report and report.count("(cue): on time, first pulse") == 2, report

# Frames are left in a file but held from a pipe, and a stream is written unlike a file. Neither
# that nor the number of cores may change a byte.
with open("wall", "w") as file:
    file.write("limit 4000A\ncoil 250mA\npulse 1ms\nturn 70ms\npanel 28x16 repeat 68x68 dots 8\n")
play = [os.environ["PROGRAM"], "wall", "-", "--fps", "5"]
with open("noise.pbm", "rb") as file:
    outputs = "--gif out.gif --wav out.wav --pulses out.pulses".split()
    report = subprocess.check_output([*play, *outputs], stdin=file, timeout=120)

noise = open("noise.pbm", "rb").read()
for kind in ["gif", "wav", "pulses"]:
    command, one_core = [*play, f"--{kind}", "/dev/stdout"], {**os.environ, "STET_CORES": "1"}
    streamed = subprocess.check_output(command, input=noise, env=one_core, timeout=120)
    assert streamed == open(f"out.{kind}", "rb").read() + report, kind

# The lightest GIF looks back over the most pulses.
lightest = [*play, "--gif-fps", "1", "--gif"]
subprocess.check_output([*lightest, "out.gif"], input=noise, timeout=120)
streamed = subprocess.check_output([*lightest, "/dev/stdout"], input=noise, env=one_core, timeout=120)
assert streamed == open("out.gif", "rb").read() + report
