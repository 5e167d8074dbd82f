# Minutes Until the Rain

A display for a motorcycle taxi riders' shelter. It watches a folder of radar grids, finds how the rain is moving, and loops the last half hour and the next hour over the town. It counts down to rain or to a dry spell at each saved place. For each saved route, it says where a rider would meet rain and whether waiting ten minutes would help, one way or there and back. For the chosen route, it also says when to leave.

    stet release            # builds out/main
    out/main --practice     # invented storms over an invented town

It's laid out for a terminal of 80 by 24 or more.

```
+ FORECAST 02:40 in 1 min ╌╌╌••••••█◦◦◦◦◦◦◦◦+ Waiting post
╎####/                                      ╎ ▀█  █ █  MIN UNTIL RAIN
╎###X/                      Tea Farms       ╎  █  ▀▀█  dry now
╎###XMill Hill                C             ╎ ▄█▄   █  then 15 min heavy
╎####//    B                                ╎ ───────####XX//────────────???
╎####//    ***   Old Town                   ╎ now    forecast +30 min     +60
╎X###X/      *•••••@A                       ╎
╎XX##X//                              ??    ╎ A Waiting post      rain in 14 min
╎X###Brickfields             Eastgate ??????╎ B Market             rain in 5 min
+ /light Xmoderate #heavy ?unknown╌╌╌╌╌╌╌╌╌╌+
  ROUTE              LEAVING NOW                      WOULD WAITING 10 MIN HELP?
▸ Market, 14 min     rain at km 3.2, Brickfields      NO, more rain then
  Hospital, 16 min   dry all the way                  NO, go now
```

Observed frames have shaded rain (`░▒▓`) in a solid border, and forecast frames have hatched rain (`/X#`) in a dashed one. `?` is ground whose weather isn't known. On the chosen route, `*` is where the rider would get wet, and `@` is the rider.

| Key | What it does |
|-|-|
| ↑ ↓, l | choose a route, and show it leaving now or in ten minutes |
| r | switch all routes between one way and there and back |
| t | switch the line "leave" between minutes and clock times |
| Tab | choose the place whose countdown is large |
| Space, ← →, n | pause the loop, step through it, go to the newest grid |
| z, ?, q | zoom out or in, help, quit |
| s, f, o | in practice: next storm, skip five minutes, switch the radar off or on |

## There and back

After `r`, the heading reads THERE AND BACK, and each route is the ride out, a stop, and the same path backward at the same speed. The minutes, both columns, the strips and the map cover all three. Rain may then be "at the stop", or "on way back, km 3.2", which counts from the route's start. On the map, road that's ridden twice shows its worse weather.

Without shelter, the whole stop is checked, and a minute there wets a rider as much as a minute's riding. Under shelter, it counts as dry. The forecast ends an hour after the newest grid, so a long round trip often ends in unknown weather.

## When to leave

```
  THERE AND BACK     LEAVING NOW                      WOULD WAITING 10 MIN HELP?
▸ Market, 29 min     rain on way back, km 3.3         YES, less rain then
  @ now       ─────────────────X###### rain on way back, dry if you stay 21 min
    in 10 min ────────────/XXXXX────── rain on way back, dry if you stay 11 min
    leave     ##########XXXX#############XX/─ no dry start found
```

The line "leave" is for the chosen route, one way or there and back. It has a mark for each departure from 0 to 30 whole minutes away, which shows that trip's worst weather.

| It says | After `t`, at 14:05 | When |
|-|-|-|
| dry if you leave within 7 min | dry if you leave by 14:12 | leaving now is dry, and so is each minute up to that one |
| dry if you leave now | the same | leaving now is dry, and the next minute isn't |
| dry if you leave in 17-24 min | dry if you leave 14:22-14:29 | that's the first run of at least three dry departures, since narrower gaps can't be trusted |
| no dry start found | the same | there's no such run |

A "+" follows the last number or time if that's 30 minutes away, or if the next departure is unknown. Each mark stands for one departure, so a rider who leaves between two dry ones could still graze a shower. Without a forecast, the line is gone.

`t` switches these words to clock times, until it's pressed again. They go by the top line's clock, in practice too. Countdowns, stays and the table of routes stay in minutes.

A time means the start of that minute. At 14:05:40, "in 17-24 min" runs from 14:22:40 to 14:29:40. It reads "14:22-14:29" if leaving at 14:22:00 is dry too, and otherwise "14:23-14:29". The times from 14:23 to 14:29 fall between two dry marks, so the limit about grazing applies to them.

When a sheltered round trip is dry going out and has rain coming back, longer stops of up to 30 minutes are tried. If three in a row give a dry ride back, that trip's line offers the first, as in "rain on way back, dry if you stay 18 min". That counts the whole stop. Everything else on the screen keeps to `stop_min`.

## Real weather

Give it a folder and a town. This makes a tiny grid to try:

```sh
mkdir -p tmp/grids
cat > tmp/grids/$(date -u +%Y%m%dT%H%MZ).asc <<END
ncols 3
nrows 2
xllcorner 37000
yllcorner 41000
cellsize 9000
NODATA_value -9999
4.5 0 0
0 0 -9999
END
out/main tmp/grids --town example/town.json
```

**Grids** are ESRI ASCII files of rainfall in mm/h, with the northern row first. Each is named for its scan's time in UTC, as in `20270109T1405Z.asc`, and ends with a newline. Use a projection in meters, such as UTM, and a whole number of meters for `cellsize`. Leave the last half hour of files in the folder, since motion takes at least two. The grid should reach well beyond the town: rain moving at 30 km/h comes from 30 km away in an hour.

**The town** is a JSON file like [example/town.json](example/town.json). Positions are whole meters east and north, on the grids' projection. A route is a path of such points, ridden at `speed_kmh`, which is 25 if it's left out. For round trips it may have `stop_min`, a whole number from 0 to 60 that's 2 if it's left out, and `shelter`, which is true or false, and false if it's left out. `--town` works with `--practice` too.

Countdowns go when the newest grid is more than 15 minutes old. `--stale-after MINUTES` changes that.

The forecast only moves the rain that's already there. It can't see a storm form, grow or fade, and it has been scored against invented storms, not real ones. The operator has to filter random specks out of the grids. Once about one cell in 200 has them, they can pass for motion, which makes dry promises longer than they should be.

Each of these can also promise dry weather to a rider who then gets rain:

- **A storm that has stalled** has no motion of its own, so it takes the course of any other that's followed, however far away. It's then said to leave, and dry departures are offered. Alone, it's never said to end.
- **A storm that has just stopped** is still said to move on, for up to about 15 minutes.
- **A newest grid that's wrongly blank** is believed. If a fault turns it to zeros, the rain is gone, and the promise can be longer than a really clear sky gets. A radar should mark such cells as having no data.
- **Cells over 1 km** are accepted with no warning, but give rougher courses. On cells of 2 or 4 km, rain has come up to 40 minutes before a promise ended.
- **A slow storm with sharp edges,** which has one rate right out to its outline, gets a rougher course too. A radar that reports only a few levels makes such storms. In a one-off run at 6 to 15 km/h, 5 of 500 came well inside a dry promise.

## A stuck feed

**A grid is a repeat if every cell is the same as in the grid before it, and it has a patch of more than 20 wet cells.** The loop, the motion, the echoes and the radar's age are as if it weren't in the folder, so a feed that sticks goes out of date. While the newest file is a repeat, the screen says "The radar is repeating itself."

The grids can't always show that a feed is stuck:

- One that sticks on a clear sky, or on patches of 20 cells or fewer, still counts as fresh. A small shower then becomes a still echo, and can arrive during a dry promise.
- So does one that changes any cell, even by a tenth of a mm/h, or that takes turns between two pictures.
- A real sky that doesn't change at all counts as stuck, such as a large, steady hilltop on a clear day.
- The first copy has to be in the folder, and is only sought for an hour back from the newest file. Otherwise the oldest copy that's found stands in for it, and the radar looks younger than it is. So if old files are cleared away, keep them for longer than `--stale-after`, and for half an hour more if the loop is to stay whole.

## A storm's course

Motion is first found by matching patches between grids up to 20 minutes apart. All of the storm is then laid over the earlier grids, even across an outage. If it has kept its shape on one steady course, and the patches don't agree with that, it takes that course. It may have grown or faded evenly meanwhile.

Rain that has been matched for under 4 minutes isn't followed until it has moved about half a kilometer. Alone, it gets a short promise, and so does a small, slow shower that could be an echo (see below).

These can still get a wrong course, and bring rain during a dry promise:

- **A shower under 3 km across** has too few cells for its course to be exact.
- **A storm that changes shape or course, or touches an echo,** may keep the patches' motion. That's least exact just after an outage, for a small, slow shower, and for a smooth band, which can seem to slide along itself.
- **A band with no end in view** only shows how it moves across its length. So its ends can't be timed until they're seen.

In a one-off run of 8,000 lone showers, storms and bands that kept their shape and course, at least 3 km across and at 6 to 42 km/h, none came well inside a dry promise, with grids that were even, uneven or just after an outage. That means for three minutes or more, beyond the error that's allowed under "What's only tested". Of 500 ragged storms whose parts grew and faded, just after an outage, 6 did. So did 13 of 500 small, slow showers among masts.

## Separate storms

**Storms are separate if at least 5 km of dry ground lies between them in every grid.** Each is then measured as if it were the only rain, and keeps its own speed and direction in countdowns, routes and forecast frames. A place gets the worst weather that any of them brings. The top line gives the motion of the storm that's nearest to the middle of town.

There are limits:

- Closer storms may share a course, and so may two that each come close to a third. A blind spot isn't dry ground, so the same goes for storms that touch opposite sides of one, in any one grid. A shared course can lengthen a countdown by more than three minutes.
- Rain with no measured motion of its own moves with the nearest storm that has one, even if its real course is different. That includes rain that has just formed, and rain that could be an echo (see below).
- Showers that are each too faint to match are measured all together, as one storm. So two fields of them can bend each other's course, and a lone one has no motion of its own.
- Showers that look alike are told apart by their straight courses, which takes three grids. One that's in only two, because it's new or the folder is, can be taken for another that's within its reach at 90 km/h, since the pairing with the shorter moves is kept. It then gets a wrong course, or its neighbor's, and can arrive during a dry promise.
- With only two grids, a shower that lies wholly where a storm is in the other grid could be an echo, and isn't followed.
- The radar's blind spots and edges are carried along every storm's course, since unseen rain could be on any of them. So a storm that's far away can shorten a promise. Unseen rain that's on some other course isn't allowed for, and that includes a shower that only one grid shows before it goes out of sight. It can arrive during "dry for 59+ min".

In a one-off run of 1,000 drawn skies, with many look-alike showers and no echoes or blind spots, separate rain never lengthened a countdown by more than three minutes with seven grids 5 minutes apart, or with four 10 minutes apart. With grids 15 minutes apart, it did so in one sky with three grids, and in five with two.

## Still echoes

Masts and hilltops show as rain that never moves. **A patch of rain counts as still if it has exactly the same outline in two grids, and all of it is wet in more than half of the last half hour's grids, over at least 15 minutes.** A patch is a group of wet cells that touch, and its strength doesn't matter.

Still echoes are left out when motion is measured, and don't shorten the dry time that's promised on a clear day. They're drawn as rain, and are forecast to stay for the whole hour.

A patch that could be either an echo or rain isn't matched either, and is otherwise treated as rain. It does count when a storm that's followed is laid over the earlier grids. There are two kinds:

- **It wavers:** all of it is within a cell of ground that no grid shows dry. It has to do so in half of the grids, or in one if it has no more than 20 cells. So slow rain isn't followed until it has moved by more than a cell or two.
- **It may blink:** it has no more than 20 cells, and either has the same outline in two grids, or the grids don't span 15 minutes yet.

These rules have limits:

- It can't tell a mast from a shower that stands still. A place or a road under either is always wet, and a shower that forms wholly inside one is missed until it moves out.
- While other rain is moving, a copy of each echo moves with the nearest storm, in case it hides real rain. That can raise a false warning downwind, which may go again when another storm is nearer.
- It misses an echo that's dry in half the grids, never repeats its outline, is touched by other rain in all the grids but one, or is bordered mostly by ground that the radar can't see. Such an echo shortens promises on a clear day, and is forecast to leave with any rain that's moving. Unless it wavers or may blink, it can also pass for motion.
- Until the grids span 15 minutes, echoes shorten promises on a clear day too. They're forecast to stay for 15 minutes, and their ground is unknown after that.
- Real rain that wavers or may blink has no motion of its own. It moves with the nearest rain that's measured, and otherwise gets only a short promise. On 1 km cells, five minutes apart, rain at 12 km/h takes three grids to be followed, rain at 6 km/h takes five or six, and a small shower takes four.
- It's made for cells of up to 1 km. With larger ones, a small, slow shower may count as still.
- An echo that touches a storm in every grid can't be told from it. It can bend the storm's measured motion, get a slow storm followed sooner, or make a slow shower waver, which then takes another storm's course. For that reason above all, echoes can still win more than three extra dry minutes, at worst nearly an hour. Here is how often they did, in a one-off run of the tests' drawn skies with 200 seeds:

| Echoes | Of 4,000 skies with 2 to 6 grids | Of 800 with 7 grids |
|-|-|-|
| with a steady outline | 1 | 0 |
| whose edges flicker | 24 | 8 |
| that blink on and off | 29 | 1 |

## What's proved

The proofs say that answers keep to the forecast, and that the forecast keeps to the newest grid. They hold for every call that returns. They don't cover:

- **Whether the forecast comes true.** Telling storms apart, measuring their courses, and choosing which rain takes which course are only tested. With a wrong course, rain can come during a dry promise.
- **Whether it says dry whenever it could.** A forecast that said "unknown" in place of "dry" would pass.
- **The files and the screen.** Reading the grids and the town, asking about the right place, route and time, and wording the answer are only tested.

**Dry means seen dry**

- The forecast is made from the newest grid exactly as it was read, echoes included.
- A place that this grid didn't measure never gets a countdown with dry minutes in it. A route that crosses such ground is never called dry.
- While the grid is under 5 minutes old, a place where it shows rain is never dry now. Nor is a trip that leaves now and crosses that rain in its first minute.
- A countdown or a trip is only dry where the forecast is, at that time. The one exception is a stop under shelter.
- While any storm is followed, all the rain in the grid moves, each cell on one storm's course. If that brings rain to a place within an hour of the grid, the forecast has rain there. It only says dry if the radar also saw the ground upwind, on every storm's course.
- While no storm is followed, the forecast only says dry where rain at 90 km/h couldn't have come from anywhere wet or unseen, still echoes aside.
- A cell is only set aside as a still echo if it's wet in more than half of the grids, two of them at least 15 minutes apart. The rest of the rule for echoes is only tested.

**Old grids**

- There's a forecast exactly when the newest grid is neither older than the limit nor in the future. Without one, the loop has no forecast frames. A grid's age goes by its file's name. Leaving out the repeats first is only tested.

**Countdowns and routes**

- A countdown counts the minutes for which the forecast stays dry, or stays wet, and stops at the first unknown one. Rain in a grid that has just arrived can make its first minute wet.
- Every meter of a route of up to 1,000 km gets the forecast for the time when the rider is reckoned to be there, going out and coming back. So does all of a stop without shelter.
- That reckoning follows the route's real length, however many points it has. The distance to each point is short by less than a meter, plus a micrometer for each point before it.
- A round trip is only dry if the one-way trip that leaves at the same time is.
- Waiting is only advised if the later trip is dry, or has no unknown part and under three quarters of the rain. Moderate rain counts 4 times as much as light, and heavy 12 times. How heavy the rain is, how much a minute at the stop counts, and that a drier trip does get advised are only tested.
- Waiting is never advised unless the radar saw all of the later trip's ground, and the ground upwind of it on every storm's course. A stop under shelter is left out.

**When to leave**

- Each of the 31 departures has the worst weather of its own trip, and every one that's offered is dry throughout.
- If leaving now is dry, the offer starts now. Otherwise it's the first run of at least three dry departures, if there is one. It ends where the run does, and has a "+" just when the next departure is unknown or past 30 minutes.
- By the clock, every time that's offered is dry throughout, or lies between two dry departures a minute apart. The offer is never empty, and only opens a minute late if its first time wouldn't be dry.
- A stay is only offered under shelter, and is longer than `stop_min`. The whole trip is dry with it, and with one and two minutes more, all within 30. That it's the shortest such stay, and for which trips it's offered, are only tested.

The compiler also checks that only the radar's module makes a forecast, and that only practice makes an invented storm.

## What's only tested

- **That the forecast is right.** Countdowns, trips, round trips, and the departures and stays that are offered, are compared with the time when a drawn storm really arrives, at 6 to 84 km/h. They have to be right to within 710 m, which is half a cell's diagonal, plus 4% of the distance that the storm has traveled. Those storms are round and at least 6 km across, and their grids are 5 minutes apart.
- **That a lone storm has its true course.** Round storms, slanting bands and slow showers from 3 km across are drawn on grids that are even, uneven or just after an outage. The course has to be right to within 4%, and no dry minute at 25 places may be further inside the real rain than the error above.
- **That separate storms don't disturb each other.** On drawn skies with up to five showers and storms, or with drizzle beside a storm, and grids 5, 10 and 15 minutes apart, countdowns, routes and frames have to be exactly the worst of what each gives alone, and a countdown has to end when the first rain really comes.
- **That a shower isn't forgotten in a blind spot.** Once two grids have shown its motion, the promise has to end before it really comes.
- **That echoes win no more than three dry minutes.** It's tried with steady, ragged and blinking echoes, on two to seven grids. It doesn't hold for every sky, as the table above shows, and the tests name the one of theirs that breaks it. That an echo is forecast to stay is only tested too.
- **That repeats change nothing.** On drawn feeds, the grids have to be exactly those of the same folder without its repeats.
- **Everything on the screen.** That includes the marking of forecast frames and of practice, clock times and their time zone, that `t` changes only the line "leave", and that countdowns leave when their grid is too old, at every limit from 1 to 60 minutes.
- Reading grids and towns, watching the folder, matching patches, that rain with no motion is expected to stay for only 15 minutes unless it's an echo, and the practice storms.

Two scripts run the built program on grids of a million cells, one with 2,500 echoes and one with some 200 showers. The second also checks that `r` takes under 0.2 seconds there.
