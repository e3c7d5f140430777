#!/usr/bin/env python3
"""Runs each `sh` block of README.md, which has to print the `text` block after it, if any."""
import os
import pathlib
import re
import subprocess

project = pathlib.Path(__file__).resolve().parent.parent
os.mkdir("tmp")
os.symlink(os.environ["PROGRAM"], "tmp/main")
os.symlink(project / "demo", "demo")

readme = (project / "README.md").read_text()
examples = re.findall(r"```sh\n(.*?)```\n(?:```text\n(.*?)```)?", readme, re.DOTALL)
assert examples
for commands, shown in examples:
    printed = subprocess.check_output(["bash", "-euc", commands], text=True, timeout=120)

    # A line of three dots stands for lines that are left out.
    pattern = "(.*\n)+".join(re.escape(part) for part in shown.split("...\n"))
    assert re.fullmatch(pattern, printed), (commands, printed)

assert pathlib.Path("tmp/show.gif").read_bytes().startswith(b"GIF89a")
assert pathlib.Path("tmp/show.wav").read_bytes().startswith(b"RIFF")
