#!/usr/bin/env python3
"""Gives the built program huge inputs of the wrong kind, which it has to refuse without keeping."""
import os
import pathlib
import subprocess

MB = 1_000_000
NOT_PBM = "it isn't a PBM picture"
pathlib.Path("wall").write_text("limit 1A\ncoil 1A\npulse 1ms\nturn 40ms\npanel 2x1 dots 2\n")
pathlib.Path("frames").write_text("P1 2 1 00")


def run(args, stdin=None):
    """Returns the exit code, the messages and the most memory that the run took."""
    command = ["timeout", "120", os.environ["PROGRAM"], *args.split()]
    child = subprocess.Popen(command, stdin=stdin, stdout=subprocess.DEVNULL, stderr=subprocess.PIPE)
    messages = child.stderr.read().decode()
    _, status, usage = os.wait4(child.pid, 0)
    return os.waitstatus_to_exitcode(status), messages, usage.ru_maxrss * 1024


def expect_refusal(args, words, most_memory, stdin=None):
    code, messages, memory = run(args, stdin)
    assert code == 2 and words in messages and memory < most_memory, (args, code, messages[:200], memory)


with open("huge", "wb") as file:
    file.write(b"P6 448 256 255\n")
    file.truncate(3000 * MB)

with subprocess.Popen(["cat", "huge"], stdout=subprocess.PIPE) as cat:
    expect_refusal("wall -", f"picture 1: {NOT_PBM}", 100 * MB, cat.stdout)
expect_refusal("wall huge", f"picture 1: {NOT_PBM}", 100 * MB)
expect_refusal("wall frames --from huge", f"picture 1: {NOT_PBM}", 100 * MB)
expect_refusal("huge frames", "too large", 100 * MB)
expect_refusal("wall frames --cues huge", "too large", 100 * MB)
