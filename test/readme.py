#!/usr/bin/env python3
"""Runs each `$ ` command in README.md, and checks that it prints what's shown below it."""
import os
import re
import shutil
import subprocess
import textwrap
from pathlib import Path

project = Path(__file__).resolve().parent.parent
shutil.copytree(project / "example", "example")
os.mkdir("tmp")
os.symlink(os.environ["PROGRAM"], "tmp/recast")

examples = re.findall(r"^    \$ (.*)\n((?:\n*    .*\n)*)", (project / "README.md").read_text(), re.MULTILINE)
assert any(command.startswith("tmp/recast ") for command, _ in examples)
for command, shown in examples:
    printed = subprocess.run(command, shell=True, check=True, stdout=subprocess.PIPE, text=True).stdout
    assert printed == textwrap.dedent(shown), f"{command} printed:\n{printed}"
