#!/usr/bin/env python3
"""Runs README.md's first example, and checks that each command prints what's shown."""
import os
import re
import shutil
import subprocess
import sys
from pathlib import Path

if not shutil.which("cc"):
    Path(os.environ["SKIP_FILE"]).write_text("there's no C compiler")
    sys.exit()

readme = (Path(__file__).resolve().parent.parent / "README.md").read_text()


def blocks(language):
    return re.findall(rf"^```{language}\n(.*?)^```$", readme, re.MULTILINE | re.DOTALL)


Path("out").mkdir()
Path("out/decodegen").symlink_to(os.environ["PROGRAM"])
Path("cpu.isa").write_text(blocks("text")[0])
Path("demo.c").write_text(blocks("c")[0])

steps = re.split(r"^\$ ", "".join(blocks("console")), flags=re.MULTILINE)[1:]
assert steps, "README.md shows no commands"
for step in steps:
    command, _, shown = step.partition("\n")
    ended = subprocess.run(command, shell=True, capture_output=True, text=True)
    assert (ended.returncode, ended.stdout, ended.stderr) == (0, shown, ""), ended
