# Notes

## Open questions
None.

## Rules that must always hold
1. Each cell names exactly one pass or is marked empty, and all of its layers come from that pass.
2. Where passes overlap, the one looking most nearly straight down wins, and a tie goes to the newer, whatever order they were added in. The one exception is on a map with a cloud screen, where a clear look beats a cloudy one, and this rule decides between two of a kind.
3. A category layer only ever holds values that were in the input. When it's read as bytes, only its empty cells get the caller's fill value.
4. Ice is drawn where it was seen: a pass leaves no holes between evenly spaced pixels that it places. It paints nothing far from its pixels, even if a position here and there is corrupt, or a whole scan's are, and a scan beside that one is cut short or has a few bad positions. But wrong positions that agree with their neighbors can look just like real ones, and are then painted where they say, with nothing reported. That happens to:
   - a pixel that's off by less than about `max_spacing`, or a scan or part of one that's off by less than about `rows_per_scan` times that;
   - two or more scans in a row that are wrong together;
   - a wrong scan that's first or last in the pass, or next to a gap in reception or a wholly missing scan;
   - a wrong pixel whose match in the scan before or after is bad or cut off, if its own scan isn't suspect (see below), or it's on the track with two that are wrong in the same way.
5. A cell's brightness lies between the darkest and the brightest of the pixels that reach it. A missing reading never counts as a number.
6. A pass that's refused leaves the map as it was.
7. On a screened map, a cell is cloudy only if no pass saw it clear, whatever order they were added in.
8. No cloudy pixel's reading ever affects a clear cell's brightness.
9. A screen leaves the same cells empty, and a cloudy cell has the pass, angle, brightness and categories that it would have without one.
10. The bytes and the legend are the same whatever order the passes were added in.
11. Each count in the legend is the number of cells that have that entry's byte.
12. Reading never changes the map.

## Other rules
- Each pass gives either its altitude and how far its mirror sweeps, or a zenith angle for each pixel.
- Angles are rounded to 0.01°, and equal ones tie. Times are rounded down to a whole microsecond. If those are equal too, the higher id wins.
- A pass wins a cell even where it lacks one of several brightness layers. That layer is then NaN, and isn't filled from another pass.
- No orbit is supplied, so a pixel's position is only compared with those around it. A scan that stands alone is kept, and rule 4 says which wrong ones get through.
- A gap in reception that's shorter than `max_spacing` is bridged, by stretching the rows beside it. They then also reach back over a few real rows, and can displace their categories.
- A footprint is an ellipse that reaches to the pixel's neighbors in the same scan, blurred by 0.75 of a cell. So a pass covers about one pixel beyond its outermost centers, and fills in a lone missing pixel if the cells are large enough.
- A pixel's weight is (1 - r²)⁴, where r is 0 at the ellipse's center and 1 at its rim.
- A cell's categories and viewing angle are those of the pixel that weighs most there, even on a grid that's much coarser than the pixels. No category value has a special meaning, unless a cloud screen lists it.
- A pixel with no brightness in any layer covers nothing, so a more slanted pass can fill in for it. On a map of categories alone, every pixel counts.
- A pixel is skipped, and counted in the report, if it has no position, no viewing angle, or no neighbor within `max_spacing` along its row or along its column. Where a scan has several rows, only neighbors in the same scan count. A pixel at the very same position isn't a neighbor, so positions that are stuck or filled with zeros are skipped. `max_spacing` is measured on the map, and not on the ground.
- A pixel is also skipped if it's a stray: the same pixels of the scans before and after it are both `rows_per_scan` × `max_spacing` or more from it, but within twice that of each other, and not at the very same position. So a real scan is skipped if the two around it are wrong in the same way.
- A scan is suspect if at least a quarter of the pixels in one of its rows are strays that lie out of line: farther from both of their two than those are from each other. A pixel of a suspect scan is skipped unless it's on the track: one of three, at the same pixel of successive scans, each less than `rows_per_scan` × `max_spacing` from the next. So a real pixel in a partly wrong scan is skipped if bad or missing positions on both sides leave it no such three.
- A grid is refused unless its cells are 1 m to a million km wide, it has at most a billion a side, and its corner is within a billion km of the pole on each axis.
- Longitudes may run from -360 to 360, and zenith angles from 0 to 90. Anything else is missing.
- The first row begins a scan. The last scan may be cut short, but the last row may not. If a scan of several rows is cut to one, that row is skipped.
- A pass that has no readings, or misses the grid, is accepted and wins nothing. In the other hemisphere the map stretches sound pixels beyond `max_spacing`, so the report counts many of those as skipped: nearly half of a sound whole orbit.
- In the README's rule of three quarters, every position counts, even if its pixel has no reading. The opposite pole is a position in the other hemisphere, though the map has no place for it.
- Parts of one orbit that are added separately each need an id, and compete where they meet.

### Cloud
- A cloud screen is one of the map's category layers, and the values in it that mean cloud. Any bytes may be listed, in any order, with repeats, or none. A layer that the map lacks is refused. The screen is fixed for the map's life.
- A pixel is cloudy if its value in that layer is listed, and is otherwise clear. Without a screen, no pixel is cloudy.
- A pass's look at a cell is clear or cloudy as is the pixel that weighs most there, so the cell's flag says which. Footprints, weights, skipping, refusals and the choice between two pixels of equal weight take no notice of cloud.
- In a clear cell, each layer is the weighted mean of the clear pixels alone, and is NaN if none of them has a reading in it. A cloudy cell averages all the pixels that reach it.
- A cell's cloud share is the weight there of its pass's cloudy pixels, over the weight of all that pass's pixels that reach it, whichever layers they have readings in. It's exactly 0 where no cloudy pixel reaches, exactly 1 where no clear one does, and NaN in an empty cell. It's a 32-bit float, so a very faint pixel can be lost in its rounding. It plays no part in who wins.
- A report's cleared cells are those that were cloudy, and now hold the pass's clear look. Cells that were empty don't count.

### Reading as bytes
- The legend lists just the passes that hold a cell now: the oldest first, and of two with the same time, the lower id. Its times are the map's, rounded down to a whole microsecond.
- A cell's byte is its pass's place in the legend, counted from 1, or 0 if it's empty.
- Reading the passes as bytes is refused while more than 255 hold cells, and the refusal says how many do. Passes can still be added, and every other way of reading still works.
- Only the passes in the legend count toward the 255, so a map that was refused can be read again once later passes have displaced enough of them.
- Any byte may be the fill value, even one that a filled cell has. A category layer that the map lacks is refused.
