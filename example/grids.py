#!/usr/bin/env python3
"""Writes the last half hour of grids into the folder that's given, for trying out the program.

They show one shower that's moving east at 30 km/h, toward the example town's waiting post.
"""
import datetime
import math
import sys

SIDE = 120  # cells
CELL = 1000  # meters
CORNER = -10_000  # meters east and north


def rate(east, north, minutes_ago):
    """Returns the mm/h at a point. The shower is 10 km wide, and heaviest in its middle."""
    distance = math.hypot(east - (37_500 - 500 * minutes_ago), north - 50_500)
    return max(20 * (1 - distance / 5000), 0)


[folder] = sys.argv[1:]
now = datetime.datetime.now(datetime.timezone.utc)
centers = [CORNER + CELL * index + CELL / 2 for index in range(SIDE)]
for minutes_ago in range(30, -1, -5):
    time = now - datetime.timedelta(minutes=minutes_ago)
    with open(f"{folder}/{time:%Y%m%dT%H%MZ}.asc", "w") as file:
        file.write(f"ncols {SIDE}\nnrows {SIDE}\ncellsize {CELL}\n")
        file.write(f"xllcorner {CORNER}\nyllcorner {CORNER}\nNODATA_value -9999\n")
        for north in reversed(centers):
            file.write(" ".join(f"{rate(east, north, minutes_ago):.1f}" for east in centers) + "\n")
