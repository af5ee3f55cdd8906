# Reviews

## 2027-01-08, at 4e7f1cc
Two bugs, both narrow. Neither is in the choice between passes, the cloud screen or the bytes.

### What I tried
All of it went through the built Rust crate, from a caller that isn't committed.
- **Known answers.** Six simulated scanners (like AVHRR, MODIS, VIIRS, AMSU, SSMIS and AMSR), whose readings say where they were seen, on both projections and both poles, with cells of 700 m to 25 km. Checked against my own inverse projection, every cell was within about a pixel and a cell of its readings, and no swath had a hole.
- **Ties and order.** 600 random sets of up to 600 passes, with many equal angles and times, each added in three orders on one to four threads, with and without a screen. The layers, bytes and legend all matched a winner that I chose from each pass's own map. Cloudy readings never moved a clear cell.
- **Damage.** Random and bit-flipped positions, moved, frozen and stuck scans, lost rows, a pass cut short, and VIIRS's trimmed scans.
- **Edges.** The pole, the date line, angles of 0° and 90°, extreme ids and readings, times before 1970 and far ahead, repeated ids, and arguments out of range.
- **Size.** Three screened passes of 145 million pixels on the 500 m grid (6 to 10 s each, and 6.4 GB), and 60,000 small passes on one map. An `add` that was stopped by a memory limit left the map usable each time.

### Bugs
**1. A wrong scan is painted far from where it was seen, if the pass's last scan is cut short.**
- *Input:* take `satellite::receive(0, 1354)` from hosts/rust, and keep its first 3,014 rows, so that the last scan has 4 of its 10. Add 90° to the longitudes of rows 3,000 to 3,009, which are the scan before that one. Add the pass to `Mosaic::new(&arctic_grid(5600), 1, 1)`.
- *Right answer:* that scan paints nothing. NOTES.md allows a short last scan, and its rule 4 says that one corrupt scan paints nothing. None of that rule's exceptions fits: the scan is far off, is the only wrong one, isn't first or last, and has sound rows directly before and after it. With 3,020 rows kept, all 13,540 of its pixels are skipped.
- *What it did:* it skipped only 5,416 pixels. The other 8,124 were painted 460 to 2,900 km from where they were seen, and filled 22,530 cells that the sound pass leaves empty. The report doesn't count those pixels.

**2. A sound pass is refused if it lies in a corner of the EASE-Grid 2.0 North map.**
- *Input:* the whole 25 km grid: `EqualArea`, `North`, central longitude 0, WGS84, left -9,000,000, top 9,000,000, and 720 by 720 cells. The pass has the README's scanner, latitudes -60, -60, -59.8, -59.8, longitudes 45, 45.4, 45, 45.4, and sound angles and readings. Its pixels are 22 km apart on the ground.
- *Right answer:* it's accepted. README.md names EASE-Grid, and says that "a sound pass is accepted anywhere on Earth". NOTES.md says that pixels stretched in the other hemisphere are counted as skipped. The same pass is accepted at 60°N, and at 60°S with longitudes 0 and 0.4.
- *What it did:* `add` failed with "no pixel has a position, a viewing angle and neighbors within max_spacing", which ends a job that's written like the README's. So did 2 of the 36 granules of a simulated SSMIS orbit. The proved rule for refusals permits this, so README.md says both things. The map isn't harmed.

### For the owner to decide
These are gaps that README.md or NOTES.md names. Each behaves as they say, and could still hurt a user. You've already settled the first three.
- **Wrong positions that get through aren't reported.** One MODIS scan that was moved 90° painted 35,000 km² in the wrong place when it was first in the pass, or beside a scan of missing or zeroed positions. Two in a row painted 58,000 km². One that was 80 km off painted 31,000 km².
- **A bridged gap is filled with ice that nobody saw, and can keep pinholes.** With 9 AVHRR rows lost and a `max_spacing` of 12 km, the gap was filled but for 13 cells of 1 km, or 265 of 500 m. Nothing was reported, and the pinholes aren't mentioned anywhere.
- **A straighter pass blanks a layer that it lacks,** even where a more slanted pass had a reading.
- **`source_bytes` is refused once 256 passes hold cells** (the open question in NOTES.md). A station that adds granules separately will meet that: with four simulated granules an orbit, each still held cells, so the 256th did it, after 64 orbits.
- **A clear cell can be nearly all cloud.** With 90% of the pixels cloudy at random, 2,521 cells of the 25 km grid came out clear, and 2,501 of those had a cloud share above 0.8. Only `cloud_shares` shows it.
- **A fill value in brightness is averaged.** One -999 among three readings of 250 K gave a cell a believable 230 K.
- **A fill value that a real flag has is accepted,** so `category_bytes(0, 4)` shows empty cells as cloud.
