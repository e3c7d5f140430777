#!/usr/bin/env python3
"""Checks that real pipes and streams work as files do, on any number of cores."""
import os
import pathlib
import subprocess

import noise


def shell(command):
    """Returns what a command of bash prints. It finds the program in $PROGRAM."""
    return subprocess.check_output(["bash", "-euc", command], timeout=120)


pathlib.Path("wall").write_text("limit 1A\ncoil 1A\npulse 1ms\nturn 40ms\npanel 2x1 dots 2\n")
pathlib.Path("frames").write_text("P1 2 1 00 P1 2 1 11")
assert shell('"$PROGRAM" wall - < frames').startswith(b"2 frames")

# An input or an output may be a pipe that the shell names.
shell('"$PROGRAM" wall <(cat frames) --wav out.wav --gif >(cat > out.gif); wait $!')
assert pathlib.Path("out.gif").read_bytes().startswith(b"GIF89a")
assert pathlib.Path("out.wav").read_bytes().startswith(b"RIFF")

# A pipe may pause anywhere.
pieces = r"P '1 0' '2 1 0' '0 #' $'x\nP1 2 1 11'"
slowly = f'for piece in {pieces}; do printf %s "$piece"; sleep 0.4; done'
assert shell(f'{slowly} | "$PROGRAM" wall -') == shell('"$PROGRAM" wall frames')

# Frames are left in a file but held from a pipe, and a stream is written unlike a file. Neither
# that nor the number of cores may change a byte.
noise.write_frames()
noise.write_wall(noise.SMALL_PANELS, pulse="1ms")
play = [os.environ["PROGRAM"], "wall", "-", "--fps", "5"]
with open("noise.pbm", "rb") as file:
    outputs = "--gif out.gif --wav out.wav --pulses out.pulses".split()
    report = subprocess.check_output([*play, *outputs], stdin=file, timeout=120)

pbm, one_core = pathlib.Path("noise.pbm").read_bytes(), {**os.environ, "STET_CORES": "1"}
for kind in ["gif", "wav", "pulses"]:
    command = [*play, f"--{kind}", "/dev/stdout"]
    streamed = subprocess.check_output(command, input=pbm, env=one_core, timeout=120)
    assert streamed == open(f"out.{kind}", "rb").read() + report, kind

# The lightest GIF looks back over the most pulses.
lightest = [*play, "--gif-fps", "1", "--gif"]
subprocess.check_output([*lightest, "out.gif"], input=pbm, timeout=120)
streamed = subprocess.check_output([*lightest, "/dev/stdout"], input=pbm, env=one_core, timeout=120)
assert streamed == open("out.gif", "rb").read() + report
