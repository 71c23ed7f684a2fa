#!/usr/bin/env python3
"""Runs the example in README.md, and expects the output that it shows, apart from the figures."""
import os
import platform
import re
import subprocess
import sys


def without_figures(text):
    """Leaves the words, since the figures depend on the machine, and on where the regions are."""
    return [re.sub(r"\d[\d,.]*( [KMGT]?i?B\b)?", "N", line).split() for line in text.splitlines()]


if platform.machine() != "x86_64":
    with open(os.environ["SKIP_FILE"], "w") as reason:
        reason.write("the example's output is for x86-64")
    sys.exit(0)

project = os.path.dirname(os.path.dirname(os.path.abspath(__file__)))
with open(f"{project}/README.md") as file:
    blocks = re.findall(r"^```(\w+)\n(.*?)^```", file.read(), re.M | re.S)
commands = "".join(block for kind, block in blocks if kind == "sh")
shown = "".join(block for kind, block in blocks if kind == "text")

os.mkdir("out")
os.symlink(os.environ["PROGRAM"], "out/pagetables")
os.symlink(f"{project}/examples", "examples")
printed = subprocess.check_output(["sh", "-c", commands], text=True)
assert without_figures(printed) == without_figures(shown), printed

# These figures are the same everywhere.
for figures in ["4 of 5 1 GiB shared /dev/zero (deleted)", "up to 2 MiB 512 x 2 MiB", "up to 1 GiB 1 x 1 GiB"]:
    assert all(figures in " ".join(text.split()) for text in [shown, printed]), figures
