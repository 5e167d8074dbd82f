#!/usr/bin/env python3
"""Feeds the built program grids of a million cells, with some 200 showers on different courses."""
import datetime
import json
import math
import os
import time

from terminal import Terminal

SIDE = 1000
CELL = 250
CENTER = 125_125

# Each row of showers has its own speed. The one that's due west of the post comes in 20 minutes.
SHOWERS = [
    (CENTER - 13_000 + 16_000 * column, CENTER + 12_000 * row, (500, -300, 700)[row % 3])
    for column in range(-6, 7)
    for row in range(-7, 8)
    if (column, row) != (1, 0)
]


def write_grid(moment, minutes):
    rows = [["0"] * SIDE for _ in range(SIDE)]
    for east, north, speed in SHOWERS:
        column, row = (east + speed * minutes) // CELL, north // CELL
        for up in range(-12, 13):
            for right in range(-12, 13):
                rate = 20 * (1 - math.hypot(right, up) / 12)
                if rate > 0 and 0 <= column + right < SIDE:
                    rows[row + up][column + right] = f"{rate:.1f}"
    rows[(CENTER + 2000) // CELL][(CENTER + 7500) // CELL] = "-1"
    with open(f"grids/{moment:%Y%m%dT%H%MZ}.asc", "w") as file:
        file.write(f"ncols {SIDE}\nnrows {SIDE}\nxllcorner 0\nyllcorner 0\ncellsize {CELL}\n")
        file.writelines(" ".join(rates) + "\n" for rates in reversed(rows))


os.mkdir("grids")
with open("town.json", "w") as file:
    # This is the slow kind of route: it's long and wet, and in line with a blind spot.
    path = [[CENTER, CENTER + 2000], [CENTER - 12_000, CENTER + 2000]]
    routes = [{"name": f"Road {number}", "path": path, "shelter": True} for number in range(4)]
    places = [{"name": "Post", "at": [CENTER, CENTER]}]
    json.dump({"name": "Big", "places": places, "routes": routes}, file)

now = datetime.datetime.now(datetime.timezone.utc)
for minutes in range(-30, 1, 5):
    write_grid(now + datetime.timedelta(minutes=minutes), minutes)

with Terminal("grids", "--town", "town.json", columns=200, rows=60) as terminal:
    started = time.monotonic()
    terminal.wait_for("rain moving", seconds=60)
    print(f"the forecast came {time.monotonic() - started:.1f} s after the start")

    # It's about 20 minutes less the grid's age, which depends on the clock.
    terminal.wait_for(*(f"Post rain in {minutes} min" for minutes in range(17, 22)))

    # The best of several tries leaves out whatever else the machine is doing.
    times = []
    for _ in range(5):
        times.append(terminal.time_key("r", "BACK"))
        terminal.press("r")
        terminal.wait_for("ROUTE")
    print(f"r took {min(times) * 1000:.0f} ms")
    assert min(times) < 0.2

    terminal.press("z")
    terminal.wait_for("FORECAST")
    terminal.quit()
