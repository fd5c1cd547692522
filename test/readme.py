#!/usr/bin/env python3
"""Follows README.md's examples in order, and checks that each command prints just what's shown."""
import os
import re
import subprocess
from pathlib import Path

README = Path(__file__).resolve().parent.parent / "README.md"

Path("tmp").mkdir()
Path("tmp/rolecolors").symlink_to(os.environ["PROGRAM"])

blocks = re.findall(r"^```(design|console)\n(.*?)^```", README.read_text(), re.M | re.S)
assert any(kind == "console" for kind, _ in blocks), "README.md shows no command"
for kind, text in blocks:
    if kind == "design":
        with open("site.design", "a") as design:
            design.write(text)
    else:
        command, shown = text.removeprefix("$ ").split("\n", 1)
        run = subprocess.run(command.split(), stdout=subprocess.PIPE, stderr=subprocess.STDOUT, text=True)
        assert run.stdout == shown, f"{command} printed:\n{run.stdout}"
