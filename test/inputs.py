#!/usr/bin/env python3
"""Gives the built program huge inputs of the wrong kind, which it has to refuse without keeping."""
import os
import pathlib
import subprocess

MB = 1_000_000
NOT_PBM = "it isn't a PBM picture"
pathlib.Path("wall").write_text("limit 1A\ncoil 1A\npulse 1ms\nturn 40ms\npanel 2x1 dots 2\n")
pathlib.Path("frames").write_text("P1 2 1 00")


def run(args, stdin=None):
    """Returns the exit code, the messages and the most memory that the run took."""
    command = ["timeout", "120", os.environ["PROGRAM"], *args.split()]
    child = subprocess.Popen(
        command, stdin=stdin, stdout=subprocess.DEVNULL, stderr=subprocess.PIPE
    )
    messages = child.stderr.read().decode()
    _, status, usage = os.wait4(child.pid, 0)
    return os.waitstatus_to_exitcode(status), messages, usage.ru_maxrss * 1024


def expect_refusal(args, words, most_memory, stdin=None):
    code, messages, memory = run(args, stdin)
    assert code == 2 and words in messages, (args, code, messages[:200])
    assert memory < most_memory, (args, memory)


with open("huge", "wb") as file:
    file.write(b"P6 448 256 255\n")
    file.truncate(3000 * MB)

with subprocess.Popen(["cat", "huge"], stdout=subprocess.PIPE) as cat:
    expect_refusal("wall -", f"picture 1: {NOT_PBM}", 100 * MB, cat.stdout)
expect_refusal("wall huge", f"picture 1: {NOT_PBM}", 100 * MB)
expect_refusal("wall frames --from huge", f"picture 1: {NOT_PBM}", 100 * MB)
expect_refusal("huge frames", "too large", 100 * MB)
expect_refusal("wall frames --cues huge", "too large", 100 * MB)

# No input that never ends is read to its end.
for args in ["wall /dev/zero", "wall frames --from /dev/zero"]:
    expect_refusal(args, NOT_PBM, 100 * MB)
for args in ["/dev/zero frames", "wall frames --cues /dev/zero"]:
    expect_refusal(args, "too large", 400 * MB)

# Whatever comes first, a wrong picture is refused by its first two bytes, even if its pipe is then
# silent. A file's raw pictures aren't kept just because it follows them.
raw = b"P4 4000 2000\n" + bytes(MB)
for picture, count in [(b"", 0), (b"P1 2 1 00\n", 1), (b"P1 2 1 00", 50_000), (raw, 1), (raw, 200)]:
    message = f"picture {count + 1}: {NOT_PBM}"
    with open("huge", "wb") as file:
        file.writelines([picture] * count)
        file.truncate(3000 * MB)
    for args in ["wall huge", "wall frames --from huge", "wall -"]:
        with open("huge", "rb") as file:
            expect_refusal(args, message, 100 * MB, file)

    for args in ["wall -", "wall frames --from /dev/stdin"]:
        reading, writing = os.pipe()
        size = len(picture) * count + 2
        with subprocess.Popen(["head", "-c", str(size), "huge"], stdout=writing):
            expect_refusal(args, message, 100 * MB + size, reading)

# A wall or a cue sheet may have 100,000,000 bytes, and no more.
wall = pathlib.Path("wall").read_text()
for args, text in [("huge frames", wall), ("wall frames --cues huge", "")]:
    pathlib.Path("huge").write_text(text + "#")
    os.truncate("huge", 100 * MB)
    assert run(args)[0] == 0, args
    os.truncate("huge", 100 * MB + 1)
    expect_refusal(args, "too large", 100 * MB)
