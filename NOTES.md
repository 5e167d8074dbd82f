# Notes

## Open questions
- SPEC.md names no grid format. The program reads ESRI ASCII grids, which GIS tools can write, with the scan's time in the file's name. A radar's own format has to be converted first.
- SPEC.md doesn't say how old is "too old". It's more than 15 minutes here, and the operator can change that.
- SPEC.md doesn't say who saves places and routes. The operator writes them in a file, and riders can't change them from the screen.
- When no motion can be measured, as under a clear sky, is it safe to say "dry"? The program takes the careful side: only for as long as the fastest rain would need to get there from anywhere wet or unseen. A small radar, or a blind spot near town, gives short promises on clear days.

## Rules that must always hold
1. I'm never told that it's dry where the radar can't see, or where the weather comes from somewhere that it can't see.
2. When the newest grid is too old, I see no countdown, no advice on a route and no forecast.
3. I can always tell a forecast frame from an observed one, even without color.
4. Each part of my route is checked for the time when I'd reach it.
5. I'm only told to wait ten minutes if the later trip is known to be dry, or known to be drier.
6. A countdown never promises more dry minutes than the forecast has.
7. I can't mistake an invented storm for real weather.
