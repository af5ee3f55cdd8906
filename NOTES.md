# Notes

## Open questions
- **Where does the viewing angle come from?** SPEC.md lists only brightness, latitude and longitude, which don't say how steeply a satellite looked. So each pass also gives either its altitude and how far its mirror sweeps, or a zenith angle for each pixel.
- **What is a tie?** Angles are rounded to 0.01°, as satellite files store them, and equal ones tie. If the times are equal too, the higher id wins.
- **Should a straighter pass win where it lacks one of several brightness layers?** Here it does, and that layer is NaN in the cell, since filling it from another pass would mix two passes.

## Rules that must always hold
1. Each cell names exactly one pass or is marked empty, and all of its layers come from that pass.
2. Where passes overlap, the one looking most nearly straight down wins, and a tie goes to the newer, whatever order they were added in.
3. A category layer only ever holds values that were in the input.
4. Ice is drawn where it was seen: a pass leaves no holes inside its swath, and paints nothing far from its pixels, even if some positions are corrupt.
5. A cell's brightness lies between the darkest and the brightest of the pixels that reach it. A missing reading never counts as a number.
6. A pass that's refused leaves the map as it was.
