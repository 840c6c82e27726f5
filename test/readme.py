#!/usr/bin/env python3
"""Runs the sessions that README.md shows, in order, and compares what each command prints."""
import os
import re
import shutil
import subprocess
from pathlib import Path

project = Path(__file__).resolve().parent.parent
shutil.copytree(project / "demo", "demo")
Path("tmp").mkdir()
Path("tmp/cartpatch").symlink_to(os.environ["PROGRAM"])
os.environ["PATH"] = f"{Path('tmp').resolve()}:{os.environ['PATH']}"

sessions = re.findall(r"(?ms)^```console\n(.*?)^```", (project / "README.md").read_text())
assert sessions
for step in re.split(r"(?m)^\$ ", "".join(sessions))[1:]:
    command, shown = step.split("\n", 1)
    printed = subprocess.run(
        command, shell=True, text=True, stdout=subprocess.PIPE, stderr=subprocess.STDOUT
    ).stdout
    assert printed == shown, f"{command} printed:\n{printed}"
