#!/usr/bin/env python3
"""Runs README.md's examples with $PROGRAM, and expects the output that's shown."""
import os
import pathlib
import re
import subprocess
import textwrap

README = (pathlib.Path(__file__).resolve().parent.parent / "README.md").read_text()

# Each indented block, and the file that the sentence before it says to put it in, if any.
BLOCKS = re.findall(r"(?:Put this in (\S+):)?\n\n((?:    .*\n|\n(?=    ))+)", README)

os.mkdir("tmp")
os.symlink(os.environ["PROGRAM"], "tmp/main")
sessions = 0
for file_name, block in BLOCKS:
    text = textwrap.dedent(block)
    if file_name:
        pathlib.Path(file_name).write_text(text)
    elif text.startswith("$ "):
        lines = text.splitlines(keepends=True)
        commands = "".join(line[2:] for line in lines if line.startswith("$ "))
        shown = "".join(line for line in lines if not line.startswith("$ "))
        printed = subprocess.run(
            ["sh", "-ec", commands], text=True, capture_output=True, check=True,
        ).stdout
        assert printed == shown, f"{commands}printed:\n{printed}"
        sessions += 1

assert 0 < sessions == README.count("$ tmp/main"), "an example wasn't run"
