#!/usr/bin/env python3
"""Runs README.md's examples in turn, and compares what each prints with what's shown."""
import os
import re
import shlex
import subprocess
import textwrap
from pathlib import Path

readme = (Path(__file__).parent.parent / "README.md").read_text(encoding="utf-8")
examples = re.findall(r"^    \$ spellings (.*)\n((?:    [^$].*\n)*)", readme, re.MULTILINE)
assert examples, "README.md has to show how to run the program"

for arguments, shown in examples:
    command = [os.environ["PROGRAM"], *shlex.split(arguments)]
    done = subprocess.run(command, capture_output=True, encoding="utf-8")
    assert (done.returncode, done.stdout, done.stderr) == (0, textwrap.dedent(shown), ""), done
