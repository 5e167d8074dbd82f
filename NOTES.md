# Notes

## Open questions
None.

## Rules that must always hold
1. I'm never told that it's dry where the radar can't see, or where the weather comes from somewhere that it can't see.
2. When the newest grid is too old, I see no countdown, no advice on a route, no departure or stay, and no forecast.
3. I can always tell a forecast frame from an observed one, even without color.
4. Each part of my route is checked for the time when I'd reach it.
5. I'm only told to wait ten minutes if the later trip is known to be dry, or known to be drier.
6. A countdown never promises more dry minutes than the forecast has.
7. I can't mistake an invented storm for real weather.
8. Echoes that stand still never win me more than three extra minutes of promised dry weather, within the limits that README.md gives.
9. I'm never told that it's dry now where the newest grid, just arrived, shows rain.
10. Where a storm alone gives me a countdown to rain, a separate storm never lengthens it by more than three minutes, within the limits that README.md gives.
11. A departure or stay that I'm offered as dry is known to be dry for the whole trip, each part at the time when I'd reach it.
12. A round trip never reads as dry when its way out alone doesn't.
13. `t` changes nothing but the line "leave", and a second `t` brings back the minutes.
14. A repeat never makes the radar look fresher, or changes my forecast, within the limits that README.md gives.
15. Adding points along a route, without changing its path, never changes its time by more than a few seconds.
16. A lone storm that keeps its shape and course in plain view never comes well inside a dry promise, however its grids are spaced, within the limits that README.md gives.

## Other rules
- Grids are ESRI ASCII files, so a radar's own format has to be converted first.
- Rates are rounded to a tenth of a mm/h. Under 0.2 is dry, from 2.5 is moderate, and from 7.6 is heavy.
- A cell has no coverage if it holds the `NODATA_value`, a negative number, `nan`, `inf` or more than 900.
- A place in a blind spot can still be warned of rain that the radar sees coming.
- Motion is found between grids up to 20 minutes apart, for rain from 6 to 90 km/h, within 90 km of the town. A patch that's matched at under 4.5 km/h doesn't count as motion, and nor does one that wavers or may blink, as README.md describes. Once a storm is followed, its whole shape may correct its course to any speed, from grids up to half an hour apart.
- Slow rain gets no safety margin, though an echo may hide some of it.
- Rain that could be a flickering echo isn't followed. So while the folder's grids span under about 20 minutes, slow rain and small showers get short promises in place of countdowns.
- Rain with no measured motion of its own moves with the nearest that has one.
- Showers that look alike and are in only two grids are paired by the shorter moves.
- Storms that touch opposite sides of a blind spot may share a course.
- For rule 1, unseen rain is only taken to move as the followed storms do.
- The operator filters random specks out of the grids.
- A storm that has gone into a blind spot or off the grid still carries unseen ground along its course, while any of the last half hour's grids show its motion. One that has died in plain view doesn't, unless no other rain is followed. With no followed rain in view, the careful rule is back once the last three pairs of grids show no motion.
- When no motion can be measured, as under a clear sky, the careful rule applies: it's only dry for as long as the fastest rain would need to get there from anywhere wet or unseen, still echoes aside. So a small radar, or a blind spot near town, gives short promises on clear days.
- With no motion, rain that isn't a still echo is expected to stay put for 15 minutes after its grid, and is unknown after that.
- In rule 9, a grid has "just arrived" until it's 5 minutes old. "Dry now" covers the coming minute, at places and along routes.
- The newest grid is too old after 15 minutes, unless the operator changes that.
- The forecast ends an hour after the newest grid. Any part of a trip that's later than that is unknown.
- A minute is wet if any of it is, so a countdown to rain rounds down, and one to a dry spell rounds up.
- "Rain in 5-12 min" means that rain is forecast in 12 minutes, and the weather from 5 minutes on isn't all known.
- "Unknown, then rain at km 4.8" means the same of a route: the rider could meet rain sooner.
- A character on the map or in a strip shows the worst weather that it spans. Rain is worse than unknown, and unknown is worse than dry.
- Each character of a trip's strip spans an equal share of its time.
- The marks on the chosen route show the weather that the rider would meet, so they're the same in every frame. Ground that's ridden twice shows its worse weather. A place's letter covers the mark under it, which may be the stop's.
- A wet trip isn't known, for rule 5, if it crosses ground that the radar can't see, or any storm's course brings such ground to it.
- A wet trip is drier than another if it has under three quarters of its rain. Moderate rain counts 4 times as much as light, and heavy 12 times.
- A round trip is the ride out, a stop of `stop_min`, and the same path backward at the same speed. Distances on the way back count from the route's start, to where the rider meets the weather.
- Without shelter, the whole stop is checked at the far end, and a minute there wets a rider as much as a minute's riding. Under shelter it counts as dry, even past the forecast's end or in a blind spot. The road to it still has to be seen, so rule 1 holds for the trip.
- Departures are tried at each whole minute from 0 to 30. The dry run that starts now is offered, however short, or else the first of at least three. "Dry if you leave now" has no number, so it never has a "+".
- Each mark of the strip stands for one departure, and not for its whole minute. So rule 11 doesn't cover leaving between two dry marks, which README.md gives as a limit.
- A clock time on the line "leave" means the start of that minute. It's the top line's clock plus the minutes, with the seconds dropped. That can put the first time before the first dry mark, so for rule 11 that departure is tried too, and the next minute is given unless it's dry.
- The line "leave" starts in minutes. The choice made with `t` lasts until the next `t`, and can be made while the line is gone.
- A stay is offered for either of the chosen route's trips, if it's a sheltered round trip that's dry going out and has rain coming back, even after unknown road. It's the first of three dry stops in a row, all longer than `stop_min` and no longer than 30 minutes. Everything else keeps to `stop_min`.
- The folder is read every 2 seconds. A damaged, unfinished or misnamed `.asc` file is skipped and named on the screen. So is a link that leads out of the folder. Files with other endings are ignored.
- A grid is compared with the usable one before it, to tell if it's a repeat. So "the newest file" is the newest that isn't skipped, and a skipped file is still named while the radar is repeating itself.
- If any grid is dated more than 2 minutes ahead, no grid is used until that's mended or its time comes. A slow clock, or names in local time, would otherwise pass old weather off as new.
- If the folder can't be read, the screen says so, and keeps the last grids until they're too old.
- The operator writes the town in a file, and riders can't change it from the screen. It's read once, at the start. A route's speed is from 5 to 150 km/h.
- Times on the screen are in the machine's time zone.
- A paused loop plays again, and the help page closes, after a minute.
- The practice clock runs ten times as fast as a real one. The storms come in the same order each time, and the practice radar has a blind wedge to the southeast.
