#!/usr/bin/env python3
"""Plays a practice session on the built program."""
from terminal import Terminal

with Terminal("--practice") as terminal:
    terminal.wait_for("PRACTICE, not real weather: a squall line")
    terminal.wait_for("FORECAST")
    terminal.press("r")
    terminal.wait_for("THERE AND BACK")
    terminal.wait_for("dry if you leave", "no dry start found")
    terminal.press("s")
    terminal.wait_for("scattered showers")
    terminal.press("offff")
    terminal.wait_for("radar out of date")
    terminal.quit()
