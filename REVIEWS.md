# Reviews

The four bugs below have since been fixed, and a frozen radar (question 3) now goes out of date. The other nine questions are settled as built, and README.md gives them as limits.

## 2027-01-09, at ff56323

Two bugs, both seen in the built program at 80 by 24.

The cases use the example town, unless they say otherwise. A grid has 120 by 120 cells of 1000 m, with its southwest corner at (-10000, -10000), and a cell holds the rate at its center, to a tenth. There are seven grids five minutes apart, and the newest is under a minute old. A shower is 20 mm/h at its middle and falls evenly to 0 at its radius, which is 3 km unless one is given. Positions are of its middle in the newest grid, and speeds are in meters a minute.

### Bug 1. A small, slow shower gets a wrong course, and riders are promised dry weather in heavy rain

In each case there's one shower, which keeps its shape and its course, in plain view, with no echoes.

| Grids | The shower | At the waiting post, it really | The program says |
|-|-|-|-|
| 16, two minutes apart | radius 1500, at (47400, 48200), moving 120 east and 100 north | rains from 9 minutes on, and is 19 mm/h at 18 | "dry for 59+ min", and for Market "dry if you leave within 30+ min". The top line has "E at 13 km/h", for NE at 9. |
| 16, two minutes apart | radius 1800, at (47300, 48900), moving 100 east and 50 north | rains from 6 minutes on, and is 20 mm/h at 22 | "dry for 59+ min". The top line has "N at 6 km/h". |
| 7, five minutes apart | radius 2500, at (47700, 50000), moving 110 east | rains for 39 minutes, and is 19 mm/h at 18 | "18 MIN UNTIL DRY", and for Market "dry if you leave in 18-30+ min". The top line has "E at 15 km/h", for 6.6. |

**The right answer** is a countdown near the real time, or else a short promise. NOTES.md says that motion is found from 6 km/h, with grids up to 20 minutes apart. README.md says that rain which could be an echo "has no motion of its own", and alone "gets only a short promise". Neither allows a long promise on a wrong course. With grids five minutes apart, the first two showers give "rain in 9 min" and "rain in 4 min". The third gives "wet for 43 min" if it's 200 m further west.

**How often:** I drew 1,500 lone showers, with radii of 1.5 to 2.8 km, at 7 to 24 km/h, on a grid of 160 by 160. With grids 1 to 3 minutes apart, 14 of 977 came well inside a dry promise, at one of 25 places. With grids 5 minutes apart none of 523 did, but one had its speed doubled, as in the third case.

### Bug 2. A route with many points is timed too early, and reads as dry when it isn't

**Input:** the same straight road twice, at the default 25 km/h. One route has the two points (49500, 50000) and (59500, 62000). The other has the 2,001 points (49500 + 5i, 50000 + 6i), which is about what a phone records at one point a second. A shower at (39000, 62000) moves 500 east. The clock is 10 seconds past the newest grid.

**The right answer** is the same for both. The road is 15.6 km, which takes 37.5 minutes, and the rider arrives in 8 mm/h. SPEC.md says that each part of a route is checked at the time the rider would reach it, as do rules 4 and 11.

**The program says:**

| Route | Takes | Leaving now | Would waiting help? | leave |
|-|-|-|-|-|
| 2 points | 38 min | rain at km 13.0 | YES, less rain then | dry if you leave in 13-22+ min |
| 2,001 points | 34 min | dry all the way | NO, go now | dry if you leave within 1 min |

README.md said that the lengths of legs are rounded to whole meters, but not that this could cost minutes. A 12 km road reads 29 minutes with a point every 100 m, 28 with one every 14 m, and 24 with one every 3 m.

### For the owner to decide

README.md or NOTES.md allows each of these. I tried them, and each could get a rider soaked. "The far storm" has a radius of 6 km, is at (90500, 20500), 50 km from the post, and moves 500 north.

1. **Should one distant storm lift all caution?** Rain with no motion of its own takes that storm's course, however far away it is. Each of these alone promises at most 3 dry minutes. With the far storm it's "dry for 59+ min", with Market "dry all the way":
   - A shower at (42500, 50500) that's only in the newest grid. At 500 east, it would come in 8 minutes.
   - A shower of 1 mm/h and radius 1900, at the same place and moving 500 east, that's in all seven grids.
   - A shower of radius 2400 at (43500, 50500), moving 200 east, in 31 grids a minute apart. With only every fifth grid, it's "rain in 16 min".
   - A clear sky, with a blind spot 8 by 12 km that ends 5.5 km west of the post.
2. **The same goes for a storm that's stalled over town.** One of radius 7 km, centered on the post and moving 50 east, stays for over two hours. Alone it gives "no dry start found". With the far storm it gives "dry if you leave in 14-30+ min".
3. **Should a frozen radar count as out of date?** Take a shower at (42500, 50500), moving 500 east, which gives "rain in 8 min". If the feed then repeats that grid under three new names, the shower becomes a still echo. The screen says "radar 0 min old" and "dry for 39+ min", while it's really raining at the post.
4. **Should storms that are close share a course without a warning?** Add to that same shower a storm of radius 6 km at (42500, 40500), moving 500 west. "Rain in 8 min" becomes "dry for 59+ min".
5. **Should cells over 1 km be refused, or warned of?** On cells of 2 or 4 km, 8 of my drawn skies had rain 6 to 40 minutes before a promise ended.

### What else I tried, and found no bug in

- **Weather:** 500 drawn skies with fronts, bands, fields and storms, at 7 to 84 km/h, with cells of 0.5 to 4 km and grids 1 to 20 minutes apart. Another 300 had separate storms on different courses, and 500 had scattered small showers. I compared the countdowns at 25 places with the real rain. The only misses were on large cells, as above, and two with small, slow showers in grids two minutes apart, as in bug 1.
- **Files:** cut short, empty, doubled, with CR LF, a byte order mark, tabs, exponents, NaN or zero bytes, a grid of another place or cell size, a pipe, links into and out of the folder, and names that aren't UTF-8. A grid that's overwritten in place with both its size and its modified time kept isn't read again, which took some forcing.
- **The folder:** missing at the start, removed and made again, swapped, behind a link that's changed, and with 200,000 old files.
- **Size:** 16 grids of 3000 by 3000 gave a forecast in 11 seconds, and keys stayed quick.
- **The screen:** long, wide and control characters in names, 35 places and 10 routes, terminals from 1 by 1 to 300 by 100, six forms of `TZ`, and practice with the radar off and on again.

I didn't try the limits that README.md has already measured: echoes that touch a storm, look-alike showers in two grids, and grazes between two dry marks.

## 2027-01-09, a second look, at 2730b76

Two more bugs, both seen in the built program at 80 by 24. The two above are still open. The town, grids and showers are as described above, unless a case says otherwise.

### Bug 3. Just after a radar outage, old grids turn a careful answer into a wrong, long dry promise

**Input:** a radar that scans every minute was down for 24 minutes, and has just come back. The folder has grids from 30, 29, 28, 27, 26, 25, 1 and 0 minutes ago. There's one shower, which keeps its shape and its course, in plain view, with no echoes.

| The shower | At the waiting post, it really | The program says |
|-|-|-|
| at (43200, 45200), moving 250 east and 150 north | rains from 18 minutes on, and is 14 mm/h at 27 | "dry for 59+ min", and for Market "dry if you leave within 30+ min". The top line has "E at 19 km/h", for NE at 17. |
| at (45700, 47000), moving 200 east and 50 north | rains from 11 minutes on | "dry for 59+ min". The top line has 8 km/h, for 12. |
| radius 5000, at (42700, 47300), moving 200 east and 50 north | has moderate rain from 15 minutes on | "rain in 27 min" |

**The right answer** is a countdown near the real time, or else a short promise. With all 31 grids, the first two give "rain in 17 min" and "rain in 12 min". With only the newest two grids, they give "dry for 1+ min" and "not known". Adding just the grid from 30 minutes ago brings back "dry for 59+ min". NOTES.md says that "while the folder has under about 20 minutes of grids, slow rain and small showers get short promises in place of countdowns", and this folder has eight minutes' worth.

**How often:** I drew lone storms with radii of 3 to 10.5 km, at 6 to 42 km/h, with two or three grids since the outage. Rain came at least 4 minutes inside a promise, at one of 25 places, in 64 of 200 skies with a scan every minute, 34 of 200 with one every two minutes, and none of 200 with one every five. In a new folder with no outage, it was 1 of 200 at each of the first two paces. In the cases that I followed, it was over once the new grids spanned four minutes.

### Bug 4. A band of rain that lies at a slant is taken to slide along itself too fast

**Input:** one straight band, with both ends in plain view, and the usual seven grids five minutes apart. It's 20 mm/h along the line between its two ends, and falls evenly to 0 at its radius from that line. It keeps its shape and its course.

| The band | At the waiting post, it really | The program says |
|-|-|-|
| radius 4000, from (62600, 40000) to (65200, 70000), moving 450 west and 420 north. The grid's corner is at (-7000, -7000). | rains from 21 minutes on, and is 12 mm/h at 27 | "dry for 59+ min". The top line has 57 km/h, for 37. |
| radius 5000, from (37000, 53500) to (67000, 56000), moving 450 west and 150 south | rains for 50 minutes, and is 18 mm/h at 35 | "wet for 35 min". The top line has 57 km/h, for 28. |

**The right answer** is about "rain in 21 min" and "wet for 50 min". A round storm of the same radius, at the first band's southern end, gives "rain in 20 min" and 37 km/h. README.md expects storms of this size, on grids this far apart, to be right to within 710 m plus 4% of their travel, and gives no limit for their shape. The second band is some 7 km out.

**How often:** it's rare for it to matter, since it only shows near a band's ends. Of 400 bands with an end passing near town, 7 brought rain at least 4 minutes inside a promise, at one of 25 places. These bands are smoother than real ones. The first still reads "dry for 59+ min" if its strength varies by up to 10% along its length. At 30% its countdown is right, though it reads 49 km/h.

### For the owner to decide

These go on from the five above. I don't count them as bugs, but each could get a rider soaked.

6. **Should a storm that has just stopped still be said to leave?** One of radius 5 km comes at 500 east, and stops dead over the post. With the last three grids identical, the screen says "rain moving E at 23 km/h", "wet for 12 min" and "dry if you leave in 12-30+ min". It's "wet for 59+ min" one grid later. README.md doesn't say that a storm's stopping goes unseen.
7. **Should a newest grid that's suddenly all zeros be trusted?** The shower at (42500, 50500), moving 500 east, gives "rain in 8 min". If a fault blanks the newest grid, it's "dry for 59+ min" and "rain moving E at 30 km/h". A sky that's really clear gets a shorter promise.
8. **Should two grids be enough for a long promise, among look-alike showers?** With two grids 15 minutes apart, a shower at (34500, 50500), moving 800 east, gives "rain in 15 min". Add its twin at (22500, 61600), moving 800 west, and it's "dry for 59+ min". README.md gives this limit.
9. **Should rain that was seen going into a blind spot shorten promises?** The blind spot runs from (16000, 44000) to (44000, 57000). A shower at (39500, 50500), moving 800 east, shows only in the oldest grid, and comes in 9 minutes. With the far storm, it's "dry for 59+ min". README.md gives this limit too.
10. **Do sharp-edged storms need to be allowed for?** A radar that reports a few levels gives storms with one rate right out to the edge. Of 150 such storms, 27 came at least 4 minutes inside a promise, at one of 25 places. The worst misses were over half an hour ahead. One of 10 mm/h and radius 3000, at (48100, 41800), moving 22 east and 130 north, reads "dry for 59+ min" and comes in 41.

### What else I tried

- **No misses** in 1,050 fields of ragged, scattered rain on one wind, some changing shape, with grids 5 to 20 minutes apart. Nor in 150 skies each with cells of 300 to 990 m, blind wedges, storms up to 110 km across, rain at 78 to 90 km/h, rain at 6 to 12 km/h, and small showers on fine cells.
- **A few misses,** from one to five in 150 or 200 skies each, with storms that grow or fade, noisy rates, a round radar's edge, blank or half-blind grids in the past, and a second storm on another course. I didn't count these, as they're near the limits that README.md gives, and the rain was half an hour or more away in all but one.
- **Limits that did no harm in my cases:** a hilltop touching a slow shower, and specks in one cell of 200 to 1,000. Rain at 120 km/h came 4 minutes inside a promise.
- **Speed:** ragged rain on grids of up to 2000 by 2000, and 31 grids of a million cells, gave a forecast in under 2 seconds. Keys took under 0.1 seconds there, and with a route of 3,000 points. A mistyped point 9,000 km away makes them take up to 2 seconds.
- **The rest:** long names, a town file that's cut short, doubled or has a key twice, 240 random presses in practice, and stopping the process until its grid was too old.

I didn't try grazes between two dry marks.
