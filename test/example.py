#!/usr/bin/env python3
"""Runs the example in README.md on the built program."""
import os
import pathlib
import subprocess
import sys

from terminal import Terminal

EXAMPLE = pathlib.Path(__file__).resolve().parent.parent / "example"

os.mkdir("grids")
subprocess.run([sys.executable, EXAMPLE / "grids.py", "grids"], check=True)

with Terminal("grids", "--town", EXAMPLE / "town.json") as terminal:
    terminal.wait_for("rain moving E at 30 km/h")

    # It's about 14 minutes less the grid's age, which depends on the clock.
    terminal.wait_for(*(f"Waiting post rain in {minutes} min" for minutes in range(12, 16)))
    terminal.quit()
