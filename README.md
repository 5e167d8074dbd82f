# Minutes Until the Rain

This is a display for a motorcycle taxi riders' shelter. It watches a folder of radar grids, finds how the rain is moving, and counts down to rain or to a dry spell at each saved place. For each saved route, it says where a rider would meet rain, whether waiting ten minutes would help, and when to leave.

Before riders rely on it, read its [limits](#limits).

## Running it

It needs a terminal of 80 by 24 or more. These commands build it, write half an hour of sample grids, and watch them:

```sh
stet release
grids=$(mktemp -d)
python3 example/grids.py "$grids"
out/main "$grids" --town example/town.json
```

A shower is on its way, so the waiting post counts down from about 14 minutes. Press `?` for help, and `q` to quit.

```
16:13 MINUTES UNTIL THE RAIN Kivuli    radar 0 min old, rain moving E at 30 km/h
+ FORECAST 16:23 in 10 min ╌╌••••••◦█◦◦◦◦◦◦◦+ Waiting post
╎/XXXXXXXX//                                ╎ ▀█  █ █  MIN UNTIL RAIN
╎XXX####XXXXXX              Tea Farms       ╎  █  ▀▀█  dry now
╎####Mill Hill//              C             ╎ ▄█▄   █  then 19 min heavy
╎##########BXXXX                            ╎ ───────X########X────────────?
╎##########*@*XX Old Town                   ╎ now    forecast +30 min     +60
╎############*••••••A                       ╎
╎###########XXXX                            ╎ A Waiting post      rain in 14 min
+ /light Xmoderate #heavy ?unknown╌╌╌╌╌╌╌╌╌╌+
  ROUTE              LEAVING NOW                      WOULD WAITING 10 MIN HELP?
▸ Market, 14 min     rain at km 3.4, Brickfields      NO, more rain then
  @ now       ──────────────XXXXX##### rain at km 3.4, Brickfields, 8 min in
    in 10 min ────XX##############XXX/ rain at km 1.0, Old Town, 2 min in
    leave     ############################### no dry start found
```

For a real shelter, give it your own folder and town.

- **The grids** are ESRI ASCII files of rainfall in mm/h, so a radar's own format has to be converted first. Each has its northern row first, ends with a newline, and is named for its scan's time in UTC, as in `20270109T1405Z.asc`. Use a projection in meters, such as UTM, and a whole number for `cellsize`. Cover the ground well beyond the town, since rain often travels 30 km in an hour. Keep at least the last half hour of files, since motion takes two or more.
- **The town** is a JSON file like [example/town.json](example/town.json), which is read once, at the start. Positions are whole meters east and north on the grids' projection. A route is a path of such points. It may give `speed_kmh` (5 to 150, or else 25), `stop_min` (a whole number from 0 to 60, or else 2) and `shelter` (true, or else false).
- **Countdowns disappear** when the newest grid is more than 15 minutes old. `--stale-after MINUTES` changes that.

`out/main --practice` shows invented storms instead, over the example town or one from `--town`.

## Reading the screen

The map loops the last half hour and the next hour. Observed frames have shaded rain (`░▒▓`) in a solid border, and forecast frames have hatched rain (`/X#`) in a dashed one. A `?` is weather that isn't known. On the chosen route, `*` is where the rider would get wet, and `@` is the rider.

| Key | What it does |
|-|-|
| ↑ ↓, l | choose a route, and show it leaving now or in ten minutes |
| r | switch all routes between one way and there and back |
| t | switch the line "leave" between minutes and clock times |
| Tab | choose the place whose countdown is large |
| Space, ← →, n | pause the loop, step through it, go to the newest grid |
| z | zoom out or in |
| s, f, o | in practice: next storm, skip five minutes, switch the radar off or on |

**A round trip** is the ride out, a stop of `stop_min`, and the same path backward at the same speed. Distances always count from the route's start. Without shelter, a minute at the stop wets a rider as much as a minute's riding. If a sheltered trip is dry going out and has rain coming back, its line may offer a longer stop, as in "dry if you stay 18 min". That counts the whole stop, and is the first of three in a row, up to 30 minutes, that give a dry ride back.

**The line "leave"** has a mark for each departure from 0 to 30 whole minutes away, which shows that trip's worst weather.

| It says | After `t`, at 14:05 | When |
|-|-|-|
| dry if you leave within 7 min | dry if you leave by 14:12 | Leaving now is dry, and so is each minute up to that one. |
| dry if you leave now | the same | Leaving now is dry, and the next minute isn't. |
| dry if you leave in 17-24 min | dry if you leave 14:22-14:29 | That's the first run of at least three dry departures. |
| no dry start found | the same | There's no such run. |

A "+" follows the last number or time if that's 30 minutes away, or if the next departure is unknown. A time means the start of that minute on the top line's clock. So at 14:05:40, that run begins at 14:23, unless leaving at 14:22:00 is dry too.

## What's proved

The proofs say that answers keep to the forecast, and that the forecast keeps to the newest grid. They hold for every call that returns. They don't say that the forecast comes true, or that it says "dry" whenever it could, and they don't cover the files or the screen. Telling storms apart, measuring their courses and choosing which rain takes which course are only tested.

**Dry means seen dry.**

- The forecast is made from the newest grid exactly as it was read, echoes included.
- A place that this grid didn't measure never gets a countdown with dry minutes in it. A route that crosses such ground is never called dry.
- While the grid is under 5 minutes old, a place where it shows rain is never dry now. Nor is a trip that leaves now and crosses that rain in its first minute.
- A countdown or a trip is only dry where the forecast is, at that time, except for a stop under shelter.
- While any storm is followed, each cell of rain moves on one storm's course. If that brings rain to a place within an hour of the grid, the forecast has rain there. It only says dry if the radar also saw the ground upwind, on every storm's course.
- While no storm is followed, the forecast only says dry where rain at 90 km/h couldn't have come from anywhere wet or unseen, still echoes aside. This is called the careful rule.
- A cell is only set aside as a still echo if it's wet in more than half of the grids, two of them at least 15 minutes apart.

**Old grids give no forecast.** There's one exactly when the newest grid is neither older than the limit nor in the future, going by its file's name. Without one, the loop has no forecast frames.

**Countdowns and routes follow the forecast.**

- A countdown counts the minutes for which the forecast stays dry, or stays wet, and stops at the first unknown one. Rain in a grid that has just arrived can make its first minute wet.
- Every meter of a route of up to 1,000 km gets the forecast for the time when the rider is reckoned to be there, going out and coming back. So does all of a stop without shelter.
- That reckoning follows the route's real length. The distance to each point is short by less than a meter, plus a micrometer for each point before it.
- A round trip is only dry if the one-way trip that leaves at the same time is.
- Waiting is only advised if the later trip is dry, or has no unknown part and under three quarters of the rain. Moderate rain counts 4 times as much as light, and heavy 12 times. The radar must also have seen all of that trip's ground, apart from a sheltered stop, and the ground upwind of it on every storm's course.

**What's offered as dry is dry in the forecast.**

- Each of the 31 departures has the worst weather of its own trip, and every one that's offered is dry throughout.
- If leaving now is dry, the offer starts now. Otherwise it's the first run of at least three dry departures, if there is one. It ends where the run does, and is marked for a "+" just when the next departure is unknown or past 30 minutes.
- Every clock time that's offered is dry throughout, or lies between two dry departures a minute apart. The offer is never empty, and only opens a minute late if its first time wouldn't be dry.
- A stay is only offered under shelter, and is longer than `stop_min`. The whole trip is dry with it, and with one and two minutes more, all within 30.

The compiler also checks that only the radar's module makes a forecast, and that only practice makes an invented storm.

## What's only tested

- **The forecast comes true.** Countdowns, trips, departures and stays are compared with drawn round storms, at least 6 km across and at 6 to 84 km/h, in grids 5 minutes apart. They have to be right to within 710 m, plus 4% of the distance that the storm has traveled.
- **A lone storm has its true course,** to within 4%, and doesn't come inside a dry promise by more than that error. Storms, bands and slow showers from 3 km across are tried on grids that are even, uneven or just after an outage.
- **Separate storms don't disturb each other.** With up to five of them, or drizzle beside a storm, the answers have to be exactly the worst of what each gives alone, and a countdown has to end when the first rain really comes.
- **A shower isn't forgotten in a blind spot,** once two grids have shown its motion.
- **Echoes win no more than three dry minutes,** whether they're steady, ragged or blinking. The tests name the one sky of theirs where that fails. They also cover the rest of the rule for echoes, and how long rain with no motion is expected to stay.
- **Repeats change nothing.** The grids have to be exactly those of the same folder without its repeats.
- **Good advice isn't held back.** A drier trip does get advised, and a stay is the shortest one, for the right trips. How heavy the rain is, and how much a minute at the stop counts, are only tested too.
- **The files are read rightly, and the screen says the right things.** That covers the grids, the town, the folder, practice, the marking of frames, all the words and clock times, and that countdowns leave at every limit from 1 to 60 minutes.

Scripts in test/ run the built program on the example above, on practice, and on grids of a million cells with 2,500 echoes or some 200 showers. Among those showers, `r` has to take under 0.2 seconds.

## Limits

Most of these can bring rain to a rider who was promised dry weather. The counts are from one-off runs on drawn skies. The forecast has never been scored against real storms.

### Any forecast

- It only moves the rain that's already there, and can't see a storm form, grow or fade.
- It ends an hour after the newest grid, so a long round trip often ends in unknown weather.
- With no motion to follow, as under a clear sky, the careful rule applies. So a small radar, or a blind spot near town, gives short promises on clear days. Rain is then expected to stay for 15 minutes after its grid, and is unknown after that.
- Each mark on the line "leave" stands for one departure. A rider who leaves between two dry ones, as most clock times do, could still graze a shower.

### The radar's grids

- Random specks have to be filtered out first. Once about one cell in 200 has them, they can pass for motion, and lengthen dry promises.
- A newest grid that a fault has turned to zeros is believed, and can promise more than a really clear sky does. A radar should mark such cells as having no data.
- Cells over 1 km are accepted with no warning, but give rougher courses, and a small, slow shower may count as a still echo. On cells of 2 or 4 km, rain has come up to 40 minutes before a promise ended.
- A radar with only a few levels gives storms sharp edges, and slow ones then get rougher courses. At 6 to 15 km/h, 5 of 500 came well inside a dry promise.

### A stuck feed

A grid is a repeat if every cell is the same as in the grid before it, and it has a blob of more than 20 cells. A blob is a group of wet cells that touch. Repeats are left out, so a stuck feed goes out of date. While the newest file is one, the screen says "The radar is repeating itself."

- A feed that sticks on a clear sky, or on smaller blobs, still counts as fresh. A small shower then becomes a still echo, and can arrive during a dry promise.
- A feed also counts as fresh if it changes any cell, even by a tenth of a mm/h, or takes turns between two pictures.
- A real sky that never changes counts as stuck, such as a large, steady hilltop on a clear day.
- The first copy is only sought for an hour back from the newest file. If it isn't found, the oldest copy that is stands in for it, and the radar looks younger than it is. So keep files for longer than `--stale-after`, and for half an hour more if the loop is to stay whole.

### A storm's course

Motion is found by matching patches, which are squares of the map, between grids. All of the storm is then laid over the earlier grids, even across an outage. If it has kept its shape on one steady course, and the patches don't agree with that, it takes that course.

- Rain with no measured motion of its own moves with the nearest storm that has one, however far away that is. Alone, it gets a short promise. That includes rain that has just formed, rain that could be an echo, and rain that has been matched for under 4 minutes and has moved under about half a kilometer.
- A stalled storm has no motion either, so it's said to leave with any other, and dry departures are offered. Alone, it's never said to end.
- A storm that has just stopped is said to move on for up to about 15 minutes.
- A shower under 3 km across has too few cells for its course to be exact.
- A storm that changes shape or course, or touches an echo, may keep the patches' motion. That's least exact just after an outage, for a small, slow shower, and for a smooth band, which can seem to slide along itself.
- A band with no end in view only shows how it moves across its length, so its ends can't be timed until they're seen.

Of 8,000 lone showers, storms and bands that kept their shape and course, from 3 km across and at 6 to 42 km/h, none came well inside a dry promise, however the grids were spaced. That means by three minutes or more, beyond the error that the tests allow. Of 500 ragged storms whose parts grew and faded, just after an outage, 6 did. So did 13 of 500 small, slow showers among masts.

### Several storms

Storms are separate if at least 5 km of dry ground lies between them in every grid. Each then keeps its own course, and a place gets the worst weather that any of them brings.

- Closer storms may share a course, which can lengthen a countdown by more than three minutes. So may two that each come close to a third, or that touch opposite sides of a blind spot in any one grid.
- Showers that are each too faint to match are measured all together. So two fields of them can bend each other's course, and a lone one has no motion of its own.
- It takes three grids to tell showers apart that look alike. In only two, because they're new or the folder is, they're paired by the shorter moves. So one can be taken for another that's within its reach at 90 km/h, and get a wrong course.
- With only two grids, a shower that lies wholly where a storm is in the other grid could be an echo, and isn't followed.
- Blind spots and the grid's edges are carried along every storm's course, so a distant storm can shorten a promise. Unseen rain on any other course isn't allowed for, such as a shower that only one grid shows before it goes out of sight. It can arrive during "dry for 59+ min".

In 1,000 skies with many look-alike showers, and no echoes or blind spots, separate rain never lengthened a countdown by more than three minutes with seven grids 5 minutes apart, or four 10 minutes apart. At 15 minutes apart, it did so in one sky with three grids, and in five with two.

### Still echoes

Masts and hilltops show as rain that never moves. A blob is a still echo if it has exactly the same outline in two grids, and all of it is wet in more than half of the last half hour's grids, over at least 15 minutes. Its strength doesn't matter. It's drawn as rain and forecast to stay for the hour, but it's left out when motion is measured, and doesn't shorten promises on a clear day.

A blob that could be either an echo or rain is treated as rain, but isn't matched. It *wavers* if all of it is within a cell of ground that no grid shows dry, in half of the grids, or in one if it has no more than 20 cells. A blob that small also *may blink* if it has the same outline in two grids, or if the grids don't span 15 minutes yet.

- A mast can't be told from a shower that stands still. A place or a road under either is always wet, and a shower that forms wholly inside one is missed until it moves out.
- A copy of each echo moves with the nearest storm, in case it hides real rain. That can raise a false warning downwind, which may go again when another storm is nearer.
- An echo is missed if it's dry in half the grids, never repeats its outline, is touched by other rain in all the grids but one, or is bordered mostly by unseen ground. It then shortens promises on a clear day, and is forecast to leave with any moving rain. Unless it wavers or may blink, it can also pass for motion.
- Until the grids span 15 minutes, every echo shortens promises on a clear day. It's forecast to stay for 15 minutes, and its ground is unknown after that.
- Real rain that wavers or may blink has no motion of its own. So slow rain isn't followed until it has moved a cell or two, and it and small showers get short promises until the grids span about 20 minutes. On 1 km cells, five minutes apart, rain at 12 km/h takes three grids to be followed, rain at 6 km/h takes five or six, and a small shower takes four.
- An echo that touches a storm in every grid can't be told from it, and slow rain gets no safety margin for that. The echo can bend the storm's course, get a slow storm followed sooner, or make a slow shower waver and take another's course. That's the main reason why echoes can still win more than three dry minutes, and at worst nearly an hour. They did so this often:

| Echoes | Of 4,000 skies with 2 to 6 grids | Of 800 with 7 grids |
|-|-|-|
| with a steady outline | 1 | 0 |
| whose edges flicker | 24 | 8 |
| that blink on and off | 29 | 1 |
