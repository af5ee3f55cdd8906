# Notes

## Open questions
None.

## Rules that must always hold
1. Each cell names exactly one pass or is marked empty, and all of its layers come from that pass.
2. Where passes overlap, the one looking most nearly straight down wins, and a tie goes to the newer, whatever order they were added in. The one exception is on a screened map, where a clear look beats a cloudy one first, so that a cell is cloudy only if no pass saw it clear.
3. A category layer only ever holds values that were in the input. When it's read as bytes, only its empty cells get the caller's fill value.
4. Ice is drawn where it was seen: a pass leaves no holes between evenly spaced pixels that it places. It paints nothing far from its pixels, even if a position here and there is corrupt, or a whole scan's are, and a scan beside that one is cut short or has a few bad positions. The only exceptions are those that README.md lists under "Gaps and wrong positions".
5. A cell's brightness lies between the darkest and the brightest of the pixels that reach it. A missing reading never counts as a number, and no cloudy pixel's reading ever affects a clear cell.
6. Neither a pass that's refused nor a read ever changes the map.
7. A screen leaves the same cells empty, and a cloudy cell has the pass, angle, brightness and categories that it would have without one.
8. The bytes and the legend are the same whatever order the passes were added in, and each count in the legend is the number of cells that have that entry's byte.

## Other rules

### Input
- A grid is refused unless its cells are 1 m to a million km wide, it has at most a billion a side, and its corner is within a billion km of the pole on each axis.
- Longitudes may run from -360 to 360, and zenith angles from 0 to 90. Anything else is missing.
- The first row begins a scan. The last scan may be cut short, but the last row may not.
- Angles are rounded to 0.01°, and times are rounded down to a whole microsecond. Those are the values that are compared and read back.
- Parts of one orbit that are added separately compete where they meet, like any other passes.
- No category value has a special meaning, unless a cloud screen lists it. A screen may list any bytes, in any order, with repeats, or none.

### Skipped pixels
No orbit is supplied, so a pixel's position is only compared with those around it, and a scan that stands alone is kept. A pixel that has a reading is skipped in these cases:
- It has no position, or no viewing angle.
- It has no neighbor within `max_spacing` along its row, or none along its column. A pixel at the very same position isn't a neighbor. Where a scan has several rows, only neighbors in the same scan count, so if such a scan is cut to one row, that row is skipped.
- It's a *stray*: the same pixels of the scans before and after it are both `rows_per_scan` × `max_spacing` or more from it, but within twice that of each other, and not at the very same position. So a real scan is skipped if the two around it are wrong in the same way.
- Its scan is *suspect*, and it isn't *on the track*. A scan is suspect if at least a quarter of the pixels in one of its rows are strays that lie *out of line*: farther from both of their two than those are from each other. A pixel is on the track if it's one of three, at the same pixel of successive scans, each less than `rows_per_scan` × `max_spacing` from the next. So a real pixel in a partly wrong scan is skipped if bad or missing positions on both sides leave it no such three.

### Passes that win nothing
- A pass that has no readings, or misses the grid, is accepted. In the other hemisphere the report counts many sound pixels as skipped: nearly half of a sound whole orbit.
- In the README's rule of three quarters, every position counts, even if its pixel has no reading. The opposite pole is a position in the other hemisphere, though the map has no place for it.

### What a pixel covers
- A footprint extends to the pixel's neighbors in the same scan, and is blurred by 0.75 of a cell. So a pass covers about one pixel beyond its outermost centers, and fills in a lone missing pixel if the cells are large enough. The weight is (1 - r²)⁴, where r is 0 at the center and 1 at the rim.
- The rows that are stretched across a gap also reach back over a few real rows, and can displace their categories.
- Where a pixel has no brightness in any layer, a more slanted pass can fill in for it. But a pass wins a cell even where it lacks only some of its layers, which are then NaN. On a map of categories alone, every pixel counts.

### What's read back
- A cell's cloud share counts all of its pass's pixels that reach it, whichever layers they have readings in. It's a 32-bit float, so a very faint pixel can be lost in its rounding.
- A report's cleared cells don't include those that were empty.
- `TooManySources` says how many passes hold cells. Passes can still be added, every other way of reading still works, and the bytes can be read again once later passes have displaced enough of the others.
