#!/usr/bin/env python3
"""Checks that no output replaces a file that has to be kept, through real links and streams."""
import itertools
import os
import pathlib
import shutil
import socket
import subprocess

INPUTS = {
    "wall": b"limit 1A\ncoil 1A\npulse 1ms\nturn 40ms\npanel 2x1 dots 2\n",
    "frames": b"P1 2 1 00",
    "redirected": b"P1 2 1 01",
    "start": b"P1 2 1 10",
    "cues": b"2 at 150ms\n",
}
PROTECTED = {**INPUTS, "artwork": b"P4 2 1\n\x40"}
FILES = {**PROTECTED, "old": b"an earlier output"}
OPTIONS = ["--gif", "--wav", "--pulses"]

# Each path that's tried, and the file that it leads to, which needn't be there yet.
PATHS = {"alias/../new": "new", "chain": "new", "/dev/null": None}
LINKS = {"alias": "folder", "chain": "alias/new", "loop": "loop", "stray": "lost/file"}
for name in [*FILES, "new", "other"]:
    LINKS[f"folder/{name}"] = f"../{name}"
    PATHS |= {name: name, f"alias/{name}": name}
UNWRITABLE = ["lost/out", "wall/out", "new/out", "empty", "loop", "stray", "x" * 300]


def set_up():
    shutil.rmtree("scene", ignore_errors=True)
    os.makedirs("scene/folder")
    os.mkdir("scene/empty")
    for name, contents in FILES.items():
        pathlib.Path("scene", name).write_bytes(contents)
    for name, target in LINKS.items():
        os.symlink(target, f"scene/{name}")


def play(outputs):
    """Returns the exit code, and the files that are there afterward."""
    set_up()
    command = [os.environ["PROGRAM"], "wall", "frames", "-", "--from", "start", "--cues", "cues"]
    with open("scene/redirected", "rb") as stdin:
        run = subprocess.run(
            [*command, *itertools.chain(*outputs)], cwd="scene", stdin=stdin, capture_output=True
        )
    files = [path for path in pathlib.Path("scene").rglob("*") if not path.is_symlink()]
    return run.returncode, {path.name: path.read_bytes() for path in files if path.is_file()}


made = {option: play([(option, "new")])[1]["new"] for option in OPTIONS}


def expected(outputs):
    """A run that would lose a file writes nothing. Any other saves its outputs until one fails."""
    taken = [*PROTECTED, *(PATHS[path] for _, path in outputs if PATHS.get(path))]
    if len(set(taken)) < len(taken):
        return 2, FILES

    files = dict(FILES)
    for option, path in outputs:
        if path in UNWRITABLE:
            return 3, files
        if PATHS[path]:
            files[PATHS[path]] = made[option]
    return 0, files


# Every pair of paths is given as outputs, to see what becomes of each file.
wrong = []
for options in itertools.combinations(OPTIONS, 2):
    for paths in [*itertools.permutations([*PATHS, *UNWRITABLE], 2), *zip(PATHS, PATHS)]:
        outputs = list(zip(options, paths))
        if play(outputs) != expected(outputs):
            wrong.append(outputs)
assert not wrong, f"{len(wrong)} runs went wrong, such as {wrong[0]}"

# A refusal says what would have been lost.
for args, message in [
    ("frames --gif alias/frames", "writing alias/frames would replace frames"),
    ("- --gif frames < frames", "writing frames would replace standard input"),
    ("frames --pulses out > out", "writing out would replace the report"),
]:
    set_up()
    run = subprocess.run(f'"$PROGRAM" wall {args}', shell=True, cwd="scene", capture_output=True)
    assert (run.returncode, run.stderr.decode()) == (2, f"flipdot: {message}\n"), args
    assert pathlib.Path("scene/frames").read_bytes() == INPUTS["frames"], args

# Standard input is in no danger if it isn't a file, even when an output goes to the same place.
ours, theirs = socket.socketpair()
ours.sendall(INPUTS["frames"])
ours.shutdown(socket.SHUT_WR)
command = [os.environ["PROGRAM"], "scene/wall", "-", "--pulses", "/dev/stdout"]
subprocess.run(command, stdin=theirs, stdout=theirs, check=True)
assert ours.recv(9) == b"start_us,"

# Reading a pipe to see whether it has frames would wait for good, or take what's in it.
os.mkfifo("pipe")
pipe = os.open("pipe", os.O_RDWR)
command = [os.environ["PROGRAM"], "scene/wall", "scene/frames", "--pulses"]
for waiting in [b"", b"P1"]:
    os.write(pipe, waiting)
    subprocess.run([*command, "pipe"], stdout=subprocess.DEVNULL, check=True, timeout=60)
    assert os.read(pipe, 1000).startswith(waiting + b"start_us,")

# A stream that's added to a log is written, though it can't be read back.
for stream in ["stdout", "stderr"]:
    pathlib.Path("log").write_bytes(b"earlier\n")
    with open("log", "ab") as log:
        streams = {"stdout": subprocess.DEVNULL, stream: log}
        subprocess.run([*command, f"/dev/{stream}"], **streams, check=True)
    assert pathlib.Path("log").read_bytes().startswith(b"earlier\nstart_us,")

# However an output leads to the report's file, the report isn't lost. A name of that file would be
# replaced, so it's refused. A link to it is standard output by another name, and is added to.
NAMES = ["old", "./old", "alias/../old", os.path.abspath("scene/old"), "twin"]
STREAMS = ["/dev/stdout", "/dev/fd/1", "/proc/self/fd/1", "stream", "alias/old"]
set_up()
command = [os.environ["PROGRAM"], *"wall frames redirected --from start --cues cues".split()]
report = subprocess.check_output(command, cwd="scene")
for option, path, earlier in itertools.product(OPTIONS, NAMES + STREAMS, [b"", b"a log", b"P1"]):
    set_up()
    pathlib.Path("scene/old").write_bytes(earlier)
    os.link("scene/old", "scene/twin")
    os.symlink("/dev/stdout", "scene/stream")
    outputs = [option, path, OPTIONS[OPTIONS.index(option) - 1], "new"]
    with open("scene/old", "ab" if earlier else "wb") as stdout:
        run = subprocess.run(command + outputs, cwd="scene", stdout=stdout, stderr=subprocess.PIPE)
    result = run.returncode, pathlib.Path("scene/old").read_bytes(), os.path.exists("scene/new")
    if path in NAMES:
        assert result == (2, earlier, False) and b"would replace" in run.stderr, outputs
    else:
        assert result == (0, earlier + made[option] + report, True), outputs
