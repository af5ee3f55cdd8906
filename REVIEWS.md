# Reviews

## 2027-01-08, at 4e7f1cc
Two bugs, both narrow. Neither is in the choice between passes, the cloud screen or the bytes.

### What I tried
All of it went through the built Rust crate, from a caller that isn't committed.
- **Known answers.** Six simulated scanners (like AVHRR, MODIS, VIIRS, AMSU, SSMIS and AMSR), whose readings say where they were seen, on both projections and both poles, with cells of 700 m to 25 km. Checked against my own inverse projection, every cell was within about a pixel and a cell of its readings, and no swath had a hole.
- **Ties and order.** 600 random sets of up to 600 passes, with many equal angles and times, each added in three orders on one to four threads, with and without a screen. The layers, bytes and legend all matched a winner that I chose from each pass's own map. Cloudy readings never moved a clear cell.
- **Damage.** Random and bit-flipped positions, moved, frozen and stuck scans, lost rows, a pass cut short, and VIIRS's trimmed scans.
- **Edges.** The pole, the date line, angles of 0° and 90°, extreme ids and readings, times before 1970 and far ahead, repeated ids, and arguments out of range.
- **Size.** Three screened passes of 145 million pixels on the 500 m grid (6 to 10 s each, and 6.4 GB), and 60,000 small passes on one map. An `add` that was stopped by a memory limit left the map usable each time.

### Bugs
**1. A wrong scan is painted far from where it was seen, if the pass's last scan is cut short.**
- *Input:* take `satellite::receive(0, 1354)` from hosts/rust, and keep its first 3,014 rows, so that the last scan has 4 of its 10. Add 90° to the longitudes of rows 3,000 to 3,009, which are the scan before that one. Add the pass to `Mosaic::new(&arctic_grid(5600), 1, 1)`.
- *Right answer:* that scan paints nothing. NOTES.md allows a short last scan, and its rule 4 says that one corrupt scan paints nothing. None of that rule's exceptions fits: the scan is far off, is the only wrong one, isn't first or last, and has sound rows directly before and after it. With 3,020 rows kept, all 13,540 of its pixels are skipped.
- *What it did:* it skipped only 5,416 pixels. The other 8,124 were painted 460 to 2,900 km from where they were seen, and filled 22,530 cells that the sound pass leaves empty. The report doesn't count those pixels.

**2. A sound pass is refused if it lies in a corner of the EASE-Grid 2.0 North map.**
- *Input:* the whole 25 km grid: `EqualArea`, `North`, central longitude 0, WGS84, left -9,000,000, top 9,000,000, and 720 by 720 cells. The pass has the README's scanner, latitudes -60, -60, -59.8, -59.8, longitudes 45, 45.4, 45, 45.4, and sound angles and readings. Its pixels are 22 km apart on the ground.
- *Right answer:* it's accepted. README.md names EASE-Grid, and says that "a sound pass is accepted anywhere on Earth". NOTES.md says that pixels stretched in the other hemisphere are counted as skipped. The same pass is accepted at 60°N, and at 60°S with longitudes 0 and 0.4.
- *What it did:* `add` failed with "no pixel has a position, a viewing angle and neighbors within max_spacing", which ends a job that's written like the README's. So did 2 of the 36 granules of a simulated SSMIS orbit. The proved rule for refusals permits this, so README.md says both things. The map isn't harmed.

### For the owner to decide
These are gaps that README.md or NOTES.md names. Each behaves as they say, and could still hurt a user. You've already settled the first three.
- **Wrong positions that get through aren't reported.** One MODIS scan that was moved 90° painted 35,000 km² in the wrong place when it was first in the pass, or beside a scan of missing or zeroed positions. Two in a row painted 58,000 km². One that was 80 km off painted 31,000 km².
- **A bridged gap is filled with ice that nobody saw, and can keep pinholes.** With 9 AVHRR rows lost and a `max_spacing` of 12 km, the gap was filled but for 13 cells of 1 km, or 265 of 500 m. Nothing was reported, and the pinholes aren't mentioned anywhere.
- **A straighter pass blanks a layer that it lacks,** even where a more slanted pass had a reading.
- **`source_bytes` is refused once 256 passes hold cells** (the open question in NOTES.md). A station that adds granules separately will meet that: with four simulated granules an orbit, each still held cells, so the 256th did it, after 64 orbits.
- **A clear cell can be nearly all cloud.** With 90% of the pixels cloudy at random, 2,521 cells of the 25 km grid came out clear, and 2,501 of those had a cloud share above 0.8. Only `cloud_shares` shows it.
- **A fill value in brightness is averaged.** One -999 among three readings of 250 K gave a cell a believable 230 K.
- **A fill value that a real flag has is accepted,** so `category_bytes(0, 4)` shows empty cells as cloud.

## 2027-01-08, a second review, at d5ba905
One more bug, which is narrow: it takes two kinds of damage side by side. The code hasn't changed since the review above, so its two bugs and its gaps are still open.

### What I tried
I looked where that review didn't, through the built Rust crate, from a caller that isn't committed.
- **Two kinds of damage at once.** A moved scan beside a corrupt position, row or scan. Also moved rows that straddle two scans, positions rounded to 0.01°, longitudes interpolated across the date line, and passes that begin in mid-scan.
- **The same ground, described another way.** Six crops of a grid (down to one row, one column and one cell), the grid turned 180° and mirrored to the south, longitudes from 0 to 360, and arrays in reverse. Every cell kept its pass, and its brightness to within 0.05 K.
- **Other scanners.** A full cone like SMAP's, two horns like AMSR's at 89 GHz, a pushbroom with a pixel on the pole, and sheared, jittered and two-column passes, on cells of 500 m to 25 km.
- **Many layers.** 36 of brightness, with missing readings, and 6 of categories, lent through `borrowed::mosaic_add`. They matched, bit for bit, maps that had just two layers of each kind.
- **A long job.** 300 passes with reads and refusals between them, 50,000 maps alive at once, and 16 threads with small stacks and a map each. The long job's map didn't grow. An `add` under memory limits in steps of 2 KB either finished or left the passes' bytes as they were. On a grid of 289 million cells, `sources` (4.6 GB) agreed with the bytes.
- **Time.** `max_spacing` up to 1e300 and `rows_per_scan` up to 2⁵⁶ made no real difference to a sound pass's half second. The slowest input took 10 s, with half of its scans moved in pairs.
- **README.md and the batch job.** The three samples compile, the first and last ran, and the job's time and memory on the 1 km grid are within what's stated. Bad sizes and a full disk give errors. A lone `--help` or `--screen-cloud` is taken for the picture's name.

### Bugs
**1. Part of a wrong scan is painted far from where it was seen, if a position in the scan beside it is corrupt.**
- *Input:* take `satellite::receive(0, 1354)` from hosts/rust. Add 90° to the longitudes of rows 1,000 to 1,009, which are one scan, and 20° to the one longitude at row 993, column 50. Add the pass to `Mosaic::new(&arctic_grid(5600), 1, 1)`.
- *Right answer:* nothing is painted outside the sound swath. Rule 4 in NOTES.md covers both a corrupt position here and there and a whole corrupt scan, and either one alone paints nothing. None of its exceptions fits: the scan is far off, is the only wrong one, is in mid-pass, and has no gap or missing position beside it. The rule for strays in NOTES.md does permit this, so the two disagree.
- *What it did:* one pixel of the wrong scan filled 21 cells, 3,200 km from where it was seen, and wasn't counted as skipped. It grows with the damage. With 20° added to all of row 993, 5,756 cells were filled, 3,200 to 4,400 km off. With 1% of the pass's longitudes random, 1,909 were, and none without the moved scan.

### For the owner to decide
These follow from rules in README.md or NOTES.md, and could still hurt a user. The review above lists none of them.
- **Cloud whose brightness is NaN is invisible to the screen.** Products often blank their cloudy pixels, and a pixel with no reading covers nothing. I blanked those of one MODIS pass on a 25 km grid. Of its 290 cloudy cells, 185 became empty, and 105 became clear with a cloud share of 0, though 68 of those had been over 0.9. So a station can't tell cloud from ground that wasn't seen, and nothing is reported.
- **A pass that overlaps itself is averaged, and its straighter look doesn't win.** A recorded dump of more than one orbit does that near the pole. With two orbits of 250 K and 270 K given as one pass, 643,593 of 1,055,769 cells were a blend, and 137,768 had an angle over 10° worse than when the orbits were added separately. Nothing tells the caller to split such a file.
- **One corrupt latitude gets a pass over the other pole refused.** Ten southern MODIS scans were accepted on the Arctic grid. With one latitude's sign flipped, so that it lay on the grid, `add` failed with `NothingPlaced`, which ends a job that's written like the README's.
- **A `Sweep` on a cropped pass gives wrong angles, with no warning.** With half of MODIS's columns kept, they were up to 65° off, and angles decide who wins. README.md says not to do it.
- **Rows that zigzag can leave holes.** With two horns 15 km apart, a scan every 10 km and `rows_per_scan` given as 1, about 2,000 cells of 1 km inside the swath stayed empty, and nothing was skipped. With 2, which is right for that scanner, none did.
