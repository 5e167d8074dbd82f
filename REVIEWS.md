# Reviews

## 2027-01-09, at ff56323

Two bugs, both seen in the built program at 80 by 24.

The cases use the example town, unless they say otherwise. A grid has 120 by 120 cells of 1000 m, with its southwest corner at (-10000, -10000), and a cell holds the rate at its center, to a tenth. There are seven grids five minutes apart, and the newest is under a minute old. A shower is 20 mm/h at its middle and falls evenly to 0 at its radius, which is 3 km unless one is given. Positions are of its middle in the newest grid, and speeds are in meters a minute.

### Bug 1. A small, slow shower gets a wrong course, and riders are promised dry weather in heavy rain

In each case there's one shower, which keeps its shape and its course, in plain view, with no echoes.

| Grids | The shower | At the waiting post, it really | The program says |
|-|-|-|-|
| 16, two minutes apart | radius 1500, at (47400, 48200), moving 120 east and 100 north | rains from 9 minutes on, and is 19 mm/h at 18 | "dry for 59+ min", and for Market "dry if you leave within 30+ min". The top line has "E at 13 km/h", for NE at 9. |
| 16, two minutes apart | radius 1800, at (47300, 48900), moving 100 east and 50 north | rains from 6 minutes on, and is 20 mm/h at 22 | "dry for 59+ min". The top line has "N at 6 km/h". |
| 7, five minutes apart | radius 2500, at (47700, 50000), moving 110 east | rains for 39 minutes, and is 19 mm/h at 18 | "18 MIN UNTIL DRY", and for Market "dry if you leave in 18-30+ min". The top line has "E at 15 km/h", for 6.6. |

**The right answer** is a countdown near the real time, or else a short promise. NOTES.md says that motion is found from 6 km/h, with grids up to 20 minutes apart. README.md says that rain which could be an echo "has no motion of its own", and alone "gets only a short promise". Neither allows a long promise on a wrong course. With grids five minutes apart, the first two showers give "rain in 9 min" and "rain in 4 min". The third gives "wet for 43 min" if it's 200 m further west.

**How often:** I drew 1,500 lone showers, with radii of 1.5 to 2.8 km, at 7 to 24 km/h, on a grid of 160 by 160. With grids 1 to 3 minutes apart, 14 of 977 came well inside a dry promise, at one of 25 places. With grids 5 minutes apart none of 523 did, but one had its speed doubled, as in the third case.

### Bug 2. A route with many points is timed too early, and reads as dry when it isn't

**Input:** the same straight road twice, at the default 25 km/h. One route has the two points (49500, 50000) and (59500, 62000). The other has the 2,001 points (49500 + 5i, 50000 + 6i), which is about what a phone records at one point a second. A shower at (39000, 62000) moves 500 east. The clock is 10 seconds past the newest grid.

**The right answer** is the same for both. The road is 15.6 km, which takes 37.5 minutes, and the rider arrives in 8 mm/h. SPEC.md says that each part of a route is checked at the time the rider would reach it, as do rules 4 and 11.

**The program says:**

| Route | Takes | Leaving now | Would waiting help? | leave |
|-|-|-|-|-|
| 2 points | 38 min | rain at km 13.0 | YES, less rain then | dry if you leave in 13-22+ min |
| 2,001 points | 34 min | dry all the way | NO, go now | dry if you leave within 1 min |

README.md said that the lengths of legs are rounded to whole meters, but not that this could cost minutes. A 12 km road reads 29 minutes with a point every 100 m, 28 with one every 14 m, and 24 with one every 3 m.

### For the owner to decide

README.md or NOTES.md allows each of these. I tried them, and each could get a rider soaked. "The far storm" has a radius of 6 km, is at (90500, 20500), 50 km from the post, and moves 500 north.

1. **Should one distant storm lift all caution?** Rain with no motion of its own takes that storm's course, however far away it is. Each of these alone promises at most 3 dry minutes. With the far storm it's "dry for 59+ min", with Market "dry all the way":
   - A shower at (42500, 50500) that's only in the newest grid. At 500 east, it would come in 8 minutes.
   - A shower of 1 mm/h and radius 1900, at the same place and moving 500 east, that's in all seven grids.
   - A shower of radius 2400 at (43500, 50500), moving 200 east, in 31 grids a minute apart. With only every fifth grid, it's "rain in 16 min".
   - A clear sky, with a blind spot 8 by 12 km that ends 5.5 km west of the post.
2. **The same goes for a storm that's stalled over town.** One of radius 7 km, centered on the post and moving 50 east, stays for over two hours. Alone it gives "no dry start found". With the far storm it gives "dry if you leave in 14-30+ min".
3. **Should a frozen radar count as out of date?** Take a shower at (42500, 50500), moving 500 east, which gives "rain in 8 min". If the feed then repeats that grid under three new names, the shower becomes a still echo. The screen says "radar 0 min old" and "dry for 39+ min", while it's really raining at the post.
4. **Should storms that are close share a course without a warning?** Add to that same shower a storm of radius 6 km at (42500, 40500), moving 500 west. "Rain in 8 min" becomes "dry for 59+ min".
5. **Should cells over 1 km be refused, or warned of?** On cells of 2 or 4 km, 8 of my drawn skies had rain 6 to 40 minutes before a promise ended.

### What else I tried, and found no bug in

- **Weather:** 500 drawn skies with fronts, bands, fields and storms, at 7 to 84 km/h, with cells of 0.5 to 4 km and grids 1 to 20 minutes apart. Another 300 had separate storms on different courses, and 500 had scattered small showers. I compared the countdowns at 25 places with the real rain. The only misses were on large cells, as above, and two with small, slow showers in grids two minutes apart, as in bug 1.
- **Files:** cut short, empty, doubled, with CR LF, a byte order mark, tabs, exponents, NaN or zero bytes, a grid of another place or cell size, a pipe, links into and out of the folder, and names that aren't UTF-8. A grid that's overwritten in place with both its size and its modified time kept isn't read again, which took some forcing.
- **The folder:** missing at the start, removed and made again, swapped, behind a link that's changed, and with 200,000 old files.
- **Size:** 16 grids of 3000 by 3000 gave a forecast in 11 seconds, and keys stayed quick.
- **The screen:** long, wide and control characters in names, 35 places and 10 routes, terminals from 1 by 1 to 300 by 100, six forms of `TZ`, and practice with the radar off and on again.

I didn't try the limits that README.md has already measured: echoes that touch a storm, look-alike showers in two grids, and grazes between two dry marks.
