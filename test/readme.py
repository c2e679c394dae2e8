#!/usr/bin/env python3
"""Runs the examples in README.md in order, and checks that each prints just what's shown."""
import os
import re
import subprocess
from pathlib import Path
from textwrap import dedent

project = Path(__file__).resolve().parent.parent
os.symlink(project / "examples", "examples")
os.mkdir("tmp")
os.symlink(os.path.abspath(os.environ["PROGRAM"]), "tmp/main")

# An example is an indented command after a $, and then the indented lines that it prints.
readme = (project / "README.md").read_text(encoding="utf-8")
examples = re.findall(r"^    \$ (.*)\n((?:\n*    (?!\$).*\n)*)", readme, re.M)
assert examples

for command, shown in examples:
    result = subprocess.run(command, shell=True, capture_output=True, encoding="utf-8")
    assert (result.stdout, result.stderr) == (dedent(shown), ""), result
