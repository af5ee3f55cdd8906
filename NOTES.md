# Notes

## Open questions
- **Where does the viewing angle come from?** SPEC.md lists only brightness, latitude and longitude, which don't say how steeply a satellite looked. So each pass also gives either its altitude and how far its mirror sweeps, or a zenith angle for each pixel.
- **What is a tie?** Angles are rounded to 0.01°, as satellite files store them, and equal ones tie. Times are rounded down to a whole microsecond. If those are equal too, the higher id wins.
- **Should a straighter pass win where it lacks one of several brightness layers?** Here it does, and that layer is NaN in the cell, since filling it from another pass would mix two passes.
- **Should positions that are wrong together be checked against the orbit?** The library isn't given one, so it can only compare a pixel with those around it. Rule 4 says what gets past that. One such MODIS scan can paint 50,000 km² in the wrong place. Without an orbit, a scan could be skipped unless the one before or after it is near. That would catch a wrong scan at an end of the pass or beside a gap, but lose each real scan that stands alone. Here those are kept.
- **Should a short gap in reception be bridged?** Here one that's shorter than `max_spacing` is, by stretching the rows beside it. They then also reach back over a few real rows, and can displace their categories. The alternative is to leave the gap empty for another pass to fill, at the cost of holes where positions are uneven.
- **Should `skipped_pixels` leave out the other hemisphere?** Here it doesn't, since corrupt positions often lie there too. So a sound whole orbit can report nearly half of its pixels as skipped.

## Rules that must always hold
1. Each cell names exactly one pass or is marked empty, and all of its layers come from that pass.
2. Where passes overlap, the one looking most nearly straight down wins, and a tie goes to the newer, whatever order they were added in.
3. A category layer only ever holds values that were in the input.
4. Ice is drawn where it was seen: a pass leaves no holes between evenly spaced pixels that it places. It paints nothing far from its pixels, even if a position here and there is corrupt, or a whole scan's are. But wrong positions that agree with their neighbors can look just like real ones, and are then painted where they say, with nothing reported. That happens to:
   - a pixel that's off by less than about `max_spacing`, or a scan or part of one that's off by less than about `rows_per_scan` times that;
   - two or more scans in a row that are wrong together;
   - a wrong scan that's first or last in the pass, or next to a gap in reception or to missing positions.
5. A cell's brightness lies between the darkest and the brightest of the pixels that reach it. A missing reading never counts as a number.
6. A pass that's refused leaves the map as it was.

## Other rules
- A footprint is an ellipse that reaches to the pixel's neighbors in the same scan, blurred by 0.75 of a cell. So a pass covers about one pixel beyond its outermost centers, and fills in a lone missing pixel if the cells are large enough.
- A pixel's weight is (1 - r²)⁴, where r is 0 at the ellipse's center and 1 at its rim.
- A cell's categories and viewing angle are those of the pixel that weighs most there, even on a grid that's much coarser than the pixels. No category value has a special meaning, so clouds don't affect which pass wins.
- A pixel with no brightness in any layer covers nothing, so a more slanted pass can fill in for it. On a map of categories alone, every pixel counts.
- A pixel is skipped, and counted in the report, if it has no position, no viewing angle, or no neighbor within `max_spacing` along its row or along its column. Where a scan has several rows, only neighbors in the same scan count. A pixel at the very same position isn't a neighbor, so positions that are stuck or filled with zeros are skipped. `max_spacing` is measured on the map, and not on the ground.
- A pixel is also skipped if it's a stray: the same pixels of the scans before and after it are both `rows_per_scan` × `max_spacing` or more from it, but within twice that of each other, and not at the very same position. So a real scan is skipped if the two around it are wrong in the same way.
- A grid is refused unless its cells are 1 m to a million km wide, it has at most a billion a side, and its corner is within a billion km of the pole on each axis.
- Longitudes may run from -360 to 360, and zenith angles from 0 to 90. Anything else is missing.
- The first row begins a scan. The last scan may be cut short, but the last row may not. If a scan of several rows is cut to one, that row is skipped.
- A pass that has no readings, or misses the grid, is accepted and wins nothing. In the other hemisphere the map stretches sound pixels beyond `max_spacing`, so the report counts many of those as skipped.
- Parts of one orbit that are added separately each need an id, and compete where they meet.
