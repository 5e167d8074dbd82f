#!/usr/bin/env python3
"""Feeds the built program grids of a million cells, in a folder that holds two months of others."""
import datetime
import json
import math
import os
import time

from terminal import Terminal

SIDE = 1000  # cells of 250 m
CENTER = 125_000


def write_grid(moment, minutes):
    """Writes stripes of rain, 20 km apart and bent into waves, that move east at 30 km/h.

    They pass over 2,500 still echoes, none of them in line with the post.
    """
    stripe = ["6.5" if cell < 24 else "0" for cell in range(80)] * (SIDE // 80 + 2)
    with open(f"grids/{moment:%Y%m%dT%H%MZ}.asc", "w") as file:
        file.write(f"ncols {SIDE}\nnrows {SIDE}\nxllcorner 0\nyllcorner 0\ncellsize 250\n")
        for row in range(SIDE):
            first = (round(12 * math.sin((row - SIDE / 2) / 12)) - 2 * minutes + 44) % 80
            rates = stripe[first : first + SIDE]
            if row % 20 == 10:
                rates[::20] = ["30" if minutes % 10 else "20"] * (SIDE // 20)
            file.write(" ".join(rates) + "\n")


os.mkdir("grids")
with open("town.json", "w") as file:
    post = [CENTER, CENTER]
    route = {"name": "West road", "path": [post, [CENTER - 12_000, CENTER]]}
    json.dump({"name": "Big", "places": [{"name": "Post", "at": post}], "routes": [route]}, file)

now = datetime.datetime.now(datetime.timezone.utc)
for scan in range(11, 17_000):
    open(f"grids/{now - datetime.timedelta(minutes=5 * scan):%Y%m%dT%H%MZ}.asc", "w").close()
for minutes in (-30, -25, -20):
    write_grid(now + datetime.timedelta(minutes=minutes), minutes)

with Terminal("grids", "--town", "town.json", columns=200, rows=60) as terminal:
    terminal.wait_for("RADAR OUT OF DATE")

    for minutes in range(-15, 1, 5):
        write_grid(now + datetime.timedelta(minutes=minutes), minutes)
    started = time.monotonic()
    terminal.wait_for("rain moving E at 30 km/h", seconds=60)
    print(f"the forecast came {time.monotonic() - started:.1f} s after the last grid")

    terminal.wait_for("MIN UNTIL RAIN")
    terminal.wait_for("rain at km")

    write_grid(now, -5)
    terminal.wait_for("The radar is repeating itself")
    terminal.wait_for(*(f"radar {minutes} min old" for minutes in range(5, 9)))
    terminal.quit()
