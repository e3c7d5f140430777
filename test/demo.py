#!/usr/bin/env python3
"""Plays the demo through the built program, and checks its list of pulses a dot at a time."""
import collections
import csv
import os
import pathlib
import subprocess
import sys
import wave

demo = pathlib.Path(__file__).resolve().parent.parent / "demo"
pbm = subprocess.run([sys.executable, demo / "frames.py"], check=True, stdout=subprocess.PIPE).stdout
frames = [picture.split()[2:] for picture in pbm.decode().split("P1")[1:]]


def play(options, holds, beats):
    """Returns the report. `holds` and `beats` have frames' holds and cues, in microseconds."""
    outputs = "--gif demo.gif --wav demo.wav --pulses demo.csv".split()
    command = [os.environ["PROGRAM"], demo / "wall.txt", "-", "--fps", "12", *options, *outputs]
    report = subprocess.run(command, input=pbm, check=True, stdout=subprocess.PIPE).stdout
    assert report.startswith(b"100 frames on 12 panels"), report

    wall = [["1"] * 112 for _ in range(48)]
    still_from = collections.defaultdict(int)
    load = collections.Counter()
    by_frame = collections.defaultdict(list)
    for pulse in csv.DictReader(open("demo.csv")):
        by_frame[int(pulse["frame"])].append(pulse)

    held_until = 0
    for number, frame in enumerate(frames, 1):
        for pulse in by_frame[number]:
            start = int(pulse["start_us"])
            down, across = divmod(int(pulse["panel"]) - 1, 4)
            face = "0" if pulse["face"] == "bright" else "1"
            assert start >= held_until, pulse
            for y in (16 * down + int(row) for row in pulse["rows"].split()):
                for x in (28 * across + int(column) for column in pulse["columns"].split()):
                    assert wall[y][x] != face == frame[y][x] and still_from[x, y] <= start, pulse
                    wall[y][x] = face
                    still_from[x, y] = start + 70_000
                    load[start] += 250

        if number in holds:
            assert ["".join(row) for row in wall] == frame, number
            landing = max(still_from.values())
            if number in beats:
                assert landing == beats[number] if by_frame[number] else landing <= beats[number]
                landing = beats[number]
            held_until = landing + holds[number]

    starts = sorted(load)
    assert all(later - earlier >= 1000 for earlier, later in zip(starts, starts[1:]))
    assert max(load.values()) == 6000

    with wave.open("demo.wav") as sound:
        assert (sound.getnchannels(), sound.getframerate()) == (2, 44_100)
        assert sound.getnframes() == held_until * 44_100 // 1_000_000
    assert open("demo.gif", "rb").read(10) == b"GIF89a\xf0\x03\xb0\x01"
    return report


holds = {10: 100_000, 75: 100_000, 100: 100_000}
report = play(["--mark", "10,75"], holds, beats={})
assert b"frame 74: skipped\nframe 75 (marked): " in report, report

# A lighter GIF changes nothing else. README.md gives both sizes.
full = {kind: open(f"demo.{kind}", "rb").read() for kind in ["gif", "wav", "csv"]}
assert play(["--mark", "10,75", "--gif-fps", "10"], holds, beats={}) == report
assert all(open(f"demo.{kind}", "rb").read() == full[kind] for kind in ["wav", "csv"])
sizes = [f"{size / 1e6:.2f} MB" for size in [len(full["gif"]), os.path.getsize("demo.gif")]]
assert sizes == ["3.75 MB", "1.11 MB"], sizes

report = play(
    ["--cues", demo / "cues.txt"],
    holds={10: 400_000, 75: 1_000_000, 100: 100_000},
    beats={10: 1_000_000, 75: 7_000_000, 100: 9_500_000},
)
assert report.count(b"(cue): on time") == 3, report
assert b"frame 75 (cue): on time, first pulse at 6.827s\n" in report, report
