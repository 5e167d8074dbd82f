# Notes

## Open questions
None.

## Rules that must always hold
1. I'm never told that it's dry where the radar can't see, or where the weather comes from somewhere that it can't see.
2. When the newest grid is too old, I see no countdown, no advice on a route, no departure or stay, and no forecast.
3. I can always tell a forecast frame from an observed one, even without color.
4. Each part of my route is checked for the time when I'd reach it.
5. I'm only told to wait ten minutes if the later trip is known to be dry, or known to be drier.
6. A countdown never promises more dry minutes than the forecast has.
7. I can't mistake an invented storm for real weather.
8. Echoes that stand still never win me more than three extra minutes of promised dry weather, within the limits that README.md gives.
9. I'm never told that it's dry now where the newest grid, just arrived, shows rain.
10. Where a storm alone gives me a countdown to rain, a separate storm never lengthens it by more than three minutes, within the limits that README.md gives.
11. A departure or stay that I'm offered as dry is known to be dry for the whole trip, each part at the time when I'd reach it.
12. A round trip never reads as dry when its way out alone doesn't.
13. `t` changes nothing but the line "leave", and a second `t` brings back the minutes.
14. A repeat never makes the radar look fresher, or changes my forecast, within the limits that README.md gives.
15. Adding points along a route, without changing its path, never changes its time by more than a few seconds.
16. A lone storm that keeps its shape and course in plain view never comes well inside a dry promise, however its grids are spaced, within the limits that README.md gives.

## Other rules
- Rates are rounded to a tenth of a mm/h. Under 0.2 is dry, from 2.5 is moderate, and from 7.6 is heavy. A cell has no coverage if it holds the `NODATA_value`, a negative number, `nan`, `inf` or more than 900.
- The folder is read every 2 seconds. A damaged, unfinished or misnamed `.asc` file is skipped and named on the screen, and so is a link that leads out of the folder. Files with other endings are ignored. A skipped file doesn't count in telling whether a grid is a repeat, and is still named while the radar is repeating itself.
- If any grid is dated more than 2 minutes ahead, no grid is used until that's mended or its time comes. A slow clock, or names in local time, would otherwise pass old weather off as new.
- If the folder can't be read, the screen says so, and keeps the last grids until they're too old.
- Patches are matched between grids up to 20 minutes apart, for rain from 6 to 90 km/h, within 90 km of the town. A match at under 4.5 km/h doesn't count. Once a storm is followed, its whole shape may correct its course to any speed, from grids up to half an hour apart. That shape includes rain that could be an echo, and may have grown or faded evenly.
- A storm that has gone into a blind spot or off the grid still carries unseen ground along its course, while any of the last half hour's grids show its motion. One that has died in plain view doesn't, unless no other rain is followed. With no followed rain in view, the careful rule is back once the last three pairs of grids show no motion.
- A place in a blind spot can still be warned of rain that the radar sees coming.
- In rule 9, a grid has "just arrived" until it's 5 minutes old, and "dry now" covers the coming minute.
- A minute is wet if any of it is, so a countdown to rain rounds down, and one to a dry spell rounds up.
- "Rain in 5-12 min" means that rain is forecast in 12 minutes, and the weather from 5 minutes on isn't all known. "Unknown, then rain at km 4.8" means the same of a route.
- A character on the map or in a strip shows the worst weather that it spans, even on road that's ridden twice. Rain is worse than unknown, and unknown is worse than dry. Each character of a trip's strip spans an equal share of its time.
- The marks on the chosen route are the same in every frame. A place's letter covers the mark under it, which may be the stop's.
- "NO, more rain then" takes the same test as the advice to wait for less rain, with the two trips swapped.
- After `r`, a route's minutes, both of its columns, its strips and the map cover the whole round trip. A stop under shelter is dry even past the forecast's end or in a blind spot, but the road to it still has to be seen.
- A stay is offered for either of the chosen route's trips, even after unknown road on the way back. Everything else on the screen keeps to `stop_min`.
- The line "leave" starts in minutes. `t` can be pressed while the line is gone, and holds until the next `t`.
- The top line gives the motion of the storm that's nearest to the middle of town. Its clock is in the machine's time zone.
- A paused loop plays again, and the help page closes, after a minute.
- The practice clock runs ten times as fast as a real one. The storms come in the same order each time, and the practice radar has a blind wedge to the southeast.
