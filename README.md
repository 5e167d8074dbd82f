# Minutes Until the Rain

A display for a motorcycle taxi riders' shelter. It watches a folder of radar grids, finds how the rain is moving, and loops the last half hour and the next hour over the town. It counts down to rain or to a dry spell at each saved place. For each saved route, it says where a rider would meet rain and whether waiting ten minutes would help.

    stet release            # builds out/main
    out/main --practice     # invented storms over an invented town

It's laid out for a terminal of 80 by 24 or more.

```
+ FORECAST 02:40 in 1 min ╌╌╌••••••█◦◦◦◦◦◦◦◦+ Waiting post
╎####/                                      ╎ ▀█  █ █  MIN UNTIL RAIN
╎###X/                      Tea Farms       ╎  █  ▀▀█  dry now
╎###XMill Hill                C             ╎ ▄█▄   █  then 15 min heavy
╎####//    B                                ╎ ───────####XX//────────────???
╎####//    ***   Old Town                   ╎ now    forecast +30 min     +60
╎X###X/      *•••••@A                       ╎
╎XX##X//                              ??    ╎ A Waiting post      rain in 14 min
╎X###Brickfields             Eastgate ??????╎ B Market             rain in 5 min
+ /light Xmoderate #heavy ?unknown╌╌╌╌╌╌╌╌╌╌+
  ROUTE              LEAVING NOW                      WOULD WAITING 10 MIN HELP?
▸ Market, 14 min     rain at km 3.2, Brickfields      NO, more rain then
  Hospital, 16 min   dry all the way                  NO, go now
```

Observed frames have shaded rain (`░▒▓`) in a solid border, and forecast frames have hatched rain (`/X#`) in a dashed one. `?` is ground whose weather isn't known. On the chosen route, `*` is where the rider would get wet, and `@` is the rider.

| Key | What it does |
|-|-|
| ↑ ↓, l | choose a route, and show it leaving now or in ten minutes |
| Tab | choose the place whose countdown is large |
| Space, ← →, n | pause the loop, step through it, go to the newest grid |
| z, ?, q | zoom out or in, help, quit |
| s, f, o | in practice: next storm, skip five minutes, switch the radar off or on |

## Real weather

Give it a folder and a town. This makes a tiny grid to try:

```sh
mkdir -p tmp/grids
cat > tmp/grids/$(date -u +%Y%m%dT%H%MZ).asc <<END
ncols 3
nrows 2
xllcorner 37000
yllcorner 41000
cellsize 9000
NODATA_value -9999
4.5 0 0
0 0 -9999
END
out/main tmp/grids --town example/town.json
```

**Grids** are ESRI ASCII files of rainfall in mm/h, with the northern row first. Each is named for its scan's time in UTC, as in `20270109T1405Z.asc`, and ends with a newline. Use a projection in meters, such as UTM, and a whole number of meters for `cellsize`. Leave the last half hour of files in the folder, since motion takes at least two. The grid should reach well beyond the town: rain moving at 30 km/h comes from 30 km away in an hour.

**The town** is a JSON file like [example/town.json](example/town.json). Positions are whole meters east and north, on the grids' projection. A route is a path of such points, ridden at `speed_kmh`, which is 25 if it's left out. `--town` works with `--practice` too.

Countdowns go when the newest grid is more than 15 minutes old. `--stale-after MINUTES` changes that.

The forecast only moves the rain that's already there. It can't see a storm form, grow or fade, and it has been scored against invented storms, not real ones.

## What's proved

- A place that the newest grid didn't measure never gets a countdown with dry minutes in it, and a route that crosses such ground is never advised as dry.
- The forecast only says dry if every cell that it takes the weather to come from was measured, and was dry. Finding those cells is only tested.
- A forecast is handed out exactly when the newest grid is neither too old nor in the future. Without one, the loop has no forecast frames.
- A countdown counts exactly the minutes for which the forecast stays dry, or stays wet. It stops at the first unknown minute.
- Each part of a route gets the forecast for the times when the rider enters and leaves it. Cutting the route into parts is only tested.
- Waiting is only advised if the later trip is dry throughout, or has no unknown part and less rain. How rain of different strengths is weighed is only tested.

## What's only tested

Reading grids and towns, watching the folder, matching patches, how far a forecast with no motion is trusted, and the practice storms. So is everything on the screen, including the marking of forecast frames and of practice, and that countdowns leave it when their grid is too old. A script runs the built program on grids of a million cells.
