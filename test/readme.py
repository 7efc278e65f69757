#!/usr/bin/env python3
# Runs each of README.md's examples, and compares what it prints with what the page shows. An example
# is an indented block that begins with "$ ", in which a line of dots stands for any lines.
import os
import re
import subprocess
import sys
import textwrap
from pathlib import Path

project = Path(__file__).resolve().parent.parent
os.symlink(project / "examples", "examples")
os.mkdir("out")
os.symlink(os.environ["PROGRAM"], "out/wakes")

page = (project / "README.md").read_text(encoding="utf-8")
examples = re.findall(r"^    \$ (.*)\n((?:\n*    .*\n)*)", page, re.MULTILINE)
if not examples:
    sys.exit("README.md has no examples")

for command, shown in examples:
    printed = subprocess.run(
        command.split(), stdout=subprocess.PIPE, stderr=subprocess.STDOUT, text=True
    ).stdout
    parts = textwrap.dedent(shown).split("...\n")
    if not re.fullmatch(r"(?:.*\n)*".join(map(re.escape, parts)), printed):
        sys.exit(f"README.md doesn't show what `{command}` prints:\n{printed}")
