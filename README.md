# Minutes Until the Rain

A display for a motorcycle taxi riders' shelter. It watches a folder of radar grids, finds how the rain is moving, and loops the last half hour and the next hour over the town. It counts down to rain or to a dry spell at each saved place. For each saved route, it says where a rider would meet rain and whether waiting ten minutes would help.

    stet release            # builds out/main
    out/main --practice     # invented storms over an invented town

It's laid out for a terminal of 80 by 24 or more.

```
+ FORECAST 02:40 in 1 min ╌╌╌••••••█◦◦◦◦◦◦◦◦+ Waiting post
╎####/                                      ╎ ▀█  █ █  MIN UNTIL RAIN
╎###X/                      Tea Farms       ╎  █  ▀▀█  dry now
╎###XMill Hill                C             ╎ ▄█▄   █  then 15 min heavy
╎####//    B                                ╎ ───────####XX//────────────???
╎####//    ***   Old Town                   ╎ now    forecast +30 min     +60
╎X###X/      *•••••@A                       ╎
╎XX##X//                              ??    ╎ A Waiting post      rain in 14 min
╎X###Brickfields             Eastgate ??????╎ B Market             rain in 5 min
+ /light Xmoderate #heavy ?unknown╌╌╌╌╌╌╌╌╌╌+
  ROUTE              LEAVING NOW                      WOULD WAITING 10 MIN HELP?
▸ Market, 14 min     rain at km 3.2, Brickfields      NO, more rain then
  Hospital, 16 min   dry all the way                  NO, go now
```

Observed frames have shaded rain (`░▒▓`) in a solid border, and forecast frames have hatched rain (`/X#`) in a dashed one. `?` is ground whose weather isn't known. On the chosen route, `*` is where the rider would get wet, and `@` is the rider.

| Key | What it does |
|-|-|
| ↑ ↓, l | choose a route, and show it leaving now or in ten minutes |
| Tab | choose the place whose countdown is large |
| Space, ← →, n | pause the loop, step through it, go to the newest grid |
| z, ?, q | zoom out or in, help, quit |
| s, f, o | in practice: next storm, skip five minutes, switch the radar off or on |

## Real weather

Give it a folder and a town. This makes a tiny grid to try:

```sh
mkdir -p tmp/grids
cat > tmp/grids/$(date -u +%Y%m%dT%H%MZ).asc <<END
ncols 3
nrows 2
xllcorner 37000
yllcorner 41000
cellsize 9000
NODATA_value -9999
4.5 0 0
0 0 -9999
END
out/main tmp/grids --town example/town.json
```

**Grids** are ESRI ASCII files of rainfall in mm/h, with the northern row first. Each is named for its scan's time in UTC, as in `20270109T1405Z.asc`, and ends with a newline. Use a projection in meters, such as UTM, and a whole number of meters for `cellsize`. Leave the last half hour of files in the folder, since motion takes at least two. The grid should reach well beyond the town: rain moving at 30 km/h comes from 30 km away in an hour.

**The town** is a JSON file like [example/town.json](example/town.json). Positions are whole meters east and north, on the grids' projection. A route is a path of such points, ridden at `speed_kmh`, which is 25 if it's left out. `--town` works with `--practice` too.

Countdowns go when the newest grid is more than 15 minutes old. `--stale-after MINUTES` changes that.

The forecast only moves the rain that's already there. It can't see a storm form, grow or fade, and it has been scored against invented storms, not real ones.

## Still echoes

Masts and hilltops show as rain that never moves. **A patch of rain counts as still if it has exactly the same outline in two grids, and all of it is wet in more than half of the last half hour's grids, over at least 15 minutes.** A patch is a group of wet cells that touch, and its strength doesn't matter.

Still echoes are left out when motion is measured, and don't shorten the dry time that's promised on a clear day. They're drawn as rain, and are forecast to stay for the whole hour.

A patch that could be either an echo or rain is left out of the motion too, and is otherwise treated as rain. There are two kinds:

- **It wavers:** all of it is within a cell of ground that no grid shows dry. It has to do so in half of the grids, or in one if it has no more than 20 cells. So slow rain isn't followed until it has moved by more than a cell or two.
- **It may blink:** it has no more than 20 cells, and either has the same outline in two grids, or the grids don't span 15 minutes yet.

The rule has limits:

- It can't tell a mast from a shower that stands still. A place or a road under either is always wet, and a shower that forms wholly inside one is missed until it moves out.
- While other rain is moving, a copy of each echo moves with it, in case it hides real rain. That can raise a false warning downwind.
- It misses an echo that's dry in half the grids, never repeats its outline, is touched by other rain in all the grids but one, or is bordered mostly by ground that the radar can't see. That's treated as ordinary rain: it shortens promises on a clear day, and is forecast to leave with any rain that's moving. Echoes that blink on and off can even pass for motion.
- Until the grids span 15 minutes, echoes shorten promises on a clear day too.
- It's made for cells of up to 1 km. With larger ones, a small, slow shower may count as still.
- An echo inside a storm hides part of it, and so can still bend its measured motion. With half an hour of grids, echoes won over three extra dry minutes in about 1 of 800 invented skies, mostly with rain under 18 km/h. With only two grids, and rain under 8 km/h, it was about 1 in 12.

## What's proved

- A place that the newest grid didn't measure never gets a countdown with dry minutes in it, and a route that crosses such ground is never advised as dry.
- While the newest grid is under 5 minutes old, a place where it shows rain never gets a countdown that starts dry, and a trip that leaves now isn't dry if its first minute crosses such rain.
- The forecast only says dry if every cell that it takes the weather to come from was measured, and was dry. Finding those cells is only tested.
- A forecast is handed out exactly when the newest grid is neither too old nor in the future. Without one, the loop has no forecast frames.
- A countdown counts exactly the minutes for which the forecast stays dry, or stays wet. It stops at the first unknown minute.
- Each part of a route gets the forecast for the times when the rider enters and leaves it. Cutting the route into parts is only tested.
- Waiting is only advised if the later trip is dry throughout, or has no unknown part and less rain. How rain of different strengths is weighed is only tested.

## What's only tested

Reading grids and towns, watching the folder, matching patches, finding still echoes and what they do to a forecast, how far a forecast with no motion is trusted, and the practice storms. So is everything on the screen, including the marking of forecast frames and of practice, and that countdowns leave it when their grid is too old. A script runs the built program on grids of a million cells.
