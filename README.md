# swaths
This library turns a scanning satellite's passes into one polar map, such as a ground station's daily map of sea ice. A Rust program gives it each pass's readings, latitudes and longitudes. The library spreads them over a grid, and records which pass supplied each cell. Receiving the passes and publishing the map are left to that program.

Where passes overlap, the one looking most nearly straight down wins, and a tie goes to the newer. A map can also be screened for cloud, so that a clear view beats a cloudy one first. Grids are polar stereographic or equal-area (EASE-Grid), around either pole.

## Words used here
- A **pass** is the strip of pixels, or *swath*, that a satellite records as it flies over once. Its rows run across the satellite's track.
- A **scan** is the rows that one sweep of the instrument's mirror records. That's one row for AVHRR, and ten for MODIS.
- A pixel's **footprint** is the patch of ground that it saw. Footprints grow toward the edges of a pass, so the library estimates each as an ellipse that extends to the pixel's neighbors.
- A pixel's **weight** in a cell is greatest at the center of its footprint, and falls to zero at the rim. A pixel **reaches** a cell if its weight there is above zero.
- The **zenith angle**, or viewing angle, is how far the satellite is from straight overhead, as seen from the pixel. At 0°, the satellite is looking straight down.
- A pass's **look** at a cell has the viewing angle of its pixel that weighs most there, and is clear or cloudy as that pixel is.
- A layer of **brightness** holds readings, such as temperatures, which are averaged by weight. A layer of **categories** holds flags, such as a cloud mask, which are never averaged.
- A pixel is **skipped** if it has a reading but can't be placed, as when its position is missing or corrupt. Each pass's report counts those.

## Run the batch job
You need `stet` and `cargo`. From this folder, build the library as a crate, and then run the small batch job in hosts/rust.

```sh
stet build --lib rust swaths.stet -o dist/rust
cargo run --release --manifest-path hosts/rust/Cargo.toml -- dist/ice.ppm
```

The job simulates five passes like MODIS's, and prints a line for each. It then writes the picture dist/ice.ppm, which shows the ice beside a map of which pass supplied each cell.

Add `--screen-clouds` to screen its simulated clouds, and print how many cells each pass cleared. Any other argument that begins with a dash gets the usage line, so write `./-o` for a picture named `-o`.

On four cores, a pass of 9 million pixels takes about a second on a 1 km grid of 31 million cells, and the job peaks at 1.7 GB. One of 145 million pixels takes 7 to 10 seconds and 5.7 GB on a 500 m grid.

## Make a map from Rust
Add `stet_swaths = { path = "dist/rust" }` to your dependencies, with the path of the crate that you just built. This program makes a map, adds a pass of four pixels, and prints the cells that it filled.

```rust
use std::time::SystemTime;
use stet_swaths::{Grid, Method, Mosaic, Pass, Pole, Projection, Scanner, View, WGS84};

fn main() -> Result<(), Box<dyn std::error::Error>> {
    // NSIDC's 25 km Arctic grid, with one layer of brightness and one of categories.
    let grid = Grid {
        projection: Projection {
            method: Method::Stereographic(70.0),
            pole: Pole::North,
            central_longitude: -45.0,
            ellipsoid: *WGS84,
        },
        left: -3_850_000.0,
        top: 5_850_000.0,
        cell_size: 25_000.0,
        columns: 304,
        rows: 448,
    };
    let mut mosaic = Mosaic::new(&grid, 1, 1)?;

    let report = mosaic.add(&Pass {
        id: 4711,
        time: SystemTime::now(),
        scanner: Scanner { columns: 2, rows_per_scan: 1, max_spacing: 50_000.0 },
        // Or View::Sweep(Sweep { altitude: 705_000.0, half_angle: 55.0 }), if you have no angles.
        view: View::ZenithAngles(vec![0.0, 2.0, 0.0, 2.0]),
        latitudes: vec![80.0, 80.0, 80.2, 80.2],
        longitudes: vec![10.0, 11.0, 10.0, 11.0],
        brightness: vec![vec![250.0, 252.0, f32::NAN, 271.0]],
        categories: vec![vec![0, 0, 4, 4]],
    })?;
    println!("{} pixels were skipped", report.skipped_pixels);

    // Each layer runs row after row from the top left.
    let (kelvin, flags) = (mosaic.brightness(0)?, mosaic.categories(0)?);
    for (cell, source) in mosaic.sources()?.into_iter().enumerate() {
        if let (Some(id), Some(flag)) = (source, flags[cell]) {
            println!("cell {cell}: {:.1} K and flag {flag}, from pass {id}", kelvin[cell]);
        }
    }
    Ok(())
}
```

Lengths are in meters, and angles are in degrees. A cell must be at least 1 m wide. If you have slices in place of `Vec`s, call `borrowed::mosaic_add`. `cargo doc` describes every field and error.

### Prepare a pass
1. **Give it an id of its own, and split a file of several orbits into several passes.** A pass that overlaps itself is averaged, and its straighter look doesn't win.
2. **Turn fill values in brightness into NaN,** or they're averaged as readings. If your receiver flags bad positions, turn those into NaN too.
3. **Give categories as bytes.** Pass wider flags as several layers, which all come from the same pixel.
4. **Set `rows_per_scan`** to the number of rows in a scan, so that overlapping scans are sized correctly.
5. **Set `max_spacing`** to about twice the widest pixel, as measured on the map. Neighbors that are farther apart are taken for a gap or a corrupt position, so that they can't smear across the map.
6. **Give a zenith angle for each pixel, or a `Sweep`.** A `Sweep` is only for a mirror whose pixels are evenly spaced in angle, with no columns cropped off. For VIIRS, a conical scanner or a cropped pass, give zenith angles.

### When a pass is refused
`add` refuses a pass in three cases, and then leaves the map as it was.
- Its id is taken.
- Its layers or arrays don't fit.
- It has readings, and every pixel that has one is skipped. The error is `NothingPlaced`, and it most likely means that `max_spacing` is in kilometers.

That last case has an exception for passes that are far off. One is accepted if it has positions, and either they all lie off the grid, or at least three quarters of them are in the other hemisphere, where the map stretches sound pixels apart. Missing positions don't count either way, and the equator isn't in the other hemisphere. Such a pass takes its id, wins nothing, and has its pixels counted as skipped.

### Screen out clouds
To let a clear look beat a cloudy one, name one of the map's category layers, and the values in it that mean cloud. Then add passes as before.

```rust
use stet_swaths::{CloudScreen, Grid, Mosaic, Pass};

fn cloud_shares(grid: &Grid, passes: &[Pass]) -> Result<Vec<f32>, Box<dyn std::error::Error>> {
    let screen = CloudScreen { layer: 0, values: vec![3, 4] };
    let mut mosaic = Mosaic::screened(grid, 1, 1, &screen)?;
    for pass in passes {
        println!("{} cloudy cells are now clear", mosaic.add(pass)?.cleared_cells);
    }

    // Each share is from 0 to 1, or NaN where the cell is empty.
    Ok(mosaic.cloud_shares()?)
}
```

- A clear look beats a cloudy one, whatever their angles and times. A cell's flag says which kind it has.
- A clear cell's brightness is the mean of its clear pixels alone, and is NaN in a layer where none of them has a reading. A cloudy cell is as it would be with no screen.
- **On a coarse grid, a clear cell may be mostly cloud.** Its share says how much of the weight there is that of cloudy pixels. The share plays no part in who wins.
- **The screen misses a cloudy pixel whose brightness is blanked to NaN.** A pixel with no reading covers nothing, so its cell can come out clear with a share of 0. To bring back its flag and its weight, add a second brightness layer that's never missing.
- Without a screen, each filled cell's share is 0, and nothing is cleared.

### Read the passes and flags as bytes
To publish 8-bit images, read one byte for each cell. That works with or without a screen, and between one pass and the next.

```rust
fn publish(mosaic: &stet_swaths::Mosaic) -> Result<(), Box<dyn std::error::Error>> {
    // A cell's byte is its pass's place in the legend, counted from 1, or 0 if it's empty.
    let passes = mosaic.source_bytes()?;
    std::fs::write("passes.raw", &passes.bytes)?;
    for (at, entry) in passes.legend.iter().enumerate() {
        println!("{} is pass {} of {:?}, with {} cells", at + 1, entry.id, entry.time, entry.cells);
    }

    // This is the first category layer, with 255 in its empty cells.
    std::fs::write("flags.raw", mosaic.category_bytes(0, 255)?)?;
    Ok(())
}
```

- The legend lists the passes that hold a cell now, oldest first, and of two with the same time, the lower id. So **a pass's number may change when another is added.** Publish each legend with its own bytes.
- **A byte can only number 255 passes.** While more than that hold cells, `source_bytes` fails with `TooManySources`. Passes that hold nothing don't count, and `sources` has no such limit.
- Choose a fill value that your flags never take, or the image won't tell those cells from empty ones.

## Gaps and wrong positions
**A short gap in reception is bridged,** unless you keep the lost rows with their positions missing. If the rows on each side of it are within `max_spacing`, and count as one scan or `rows_per_scan` is 1, they're stretched across it. A bridged gap can keep a few empty cells.

**Positions that are plainly wrong are skipped.** That goes for a pixel that lies far from its neighbors, and for positions that are stuck at one place. It also goes for one scan that lies far from the two around it, even if one of those is cut short or has a few bad positions. NOTES.md has the exact rules, under "Skipped pixels".

**But wrong positions that agree with their neighbors can look real.** They may then be painted where they say, and aren't reported. That can happen to:
- a pixel that's off by less than about `max_spacing`;
- a scan, or part of one, that's off by less than about `rows_per_scan` × `max_spacing`;
- two or more scans in a row that are wrong together;
- a wrong scan that's first or last in the pass, or is beside a gap, or is beside a scan that's wholly missing or lacks over three quarters of every row;
- a wrong pixel whose match in the scan before or after is bad or cut off, unless a quarter of one of its scan's rows is seen to be out of line, as it never is if the wrong piece is under a quarter of the scan's width;
- a wrong pixel that lines up with the same pixel of two more scans, because those are wrong in the same way.

## What's proved
Stet's prover checks these rules for every input. They rely on a few formulas, which the next section lists.

**Which pass supplies a cell**
- A new map is empty. Adding a pass either leaves a cell alone, or gives it that pass's id and all of that pass's layers. No cell goes blank again.
- Each cell goes to a clear look before a cloudy one, then to the smallest viewing angle, then the newest pass, and then the highest id.
- A pass competes for every cell that one of its pixels reaches, and changes no other.

**What a cell holds**
- Its categories and its viewing angle are those of one pixel, which weighs as much there as any of that pass's. A zenith angle that you gave is only rounded, to 0.01°.
- Its brightness lies between two readings that reach it, and is NaN just when none does. In a clear cell, that means readings of clear pixels. Each mean is clamped to that range, so the proof says nothing of where in it the value lies.
- An empty cell has no category, and its brightness, angle and cloud share are NaN.

**Cloud**
- A cell is cloudy just when its flag is one that the screen lists. Without a screen none is, and each filled cell's share is 0.
- Once any pass has had a clear look at a cell, the cell stays clear.
- A cell's share is exactly 0 if none of its pass's cloudy pixels reaches it, exactly 1 if no clear one does, and never below 0 or above 1.
- A screen changes neither which pixels are skipped nor what any weighs, and so leaves the same cells empty.

**Where ice is drawn**
- A pixel is skipped just when it meets one of the rules under "Skipped pixels" in NOTES.md. Those rules don't catch every wrong position.
- A cell takes its values only from pixels whose positions, right or wrong, lie near it: within 1.5 × `max_spacing` plus one cell, on each axis. So the tighter `max_spacing` is, the less a corrupt position can smear.
- If a pixel has a reading and isn't skipped, the cell that it lies in isn't left empty. This needs `max_spacing` to be at most 800 cells.

Those last two rules cover every grid that's accepted, and a `max_spacing` from 1 m to a million km.

**Reading as bytes**
- An empty cell's byte is 0. Any other cell's byte is its pass's place in the legend, and that entry has the pass's id and time.
- The legend lists just the passes that hold a cell, once each, by time and then by id. Each count is the number of cells that have that entry's byte.
- Reading the passes is refused just when more than 255 hold cells, and never panics.
- The passes' bytes and the legend depend only on which pass's look holds each cell. Adding two passes in either order gives the same bytes and legend, if nothing is refused.
- A category layer's bytes are its values in the filled cells, and the fill value in the empty ones.
- Reading never changes the map. The compiler enforces that, since a read only borrows it.

**Refusals and reports**
- A pass whose arguments are in range is refused in just the three cases under "When a pass is refused", with that exception for passes that are far off.
- A refusal names the case that applies, and leaves the map unchanged.
- The ids that are taken are just those of the passes that were accepted. The grid and the screen never change.
- The four counts in a `Report` are exact.
- Reading a layer that exists never panics. Nor does adding a pass, unless the map already has 2³² passes, or a sweep's angle works out to be outside 0 to 90°.

## What's only tested
**Formulas that the proofs rely on.** The proved rules are stated in terms of these, so a mistake in one wouldn't break a proof.
- Where a latitude and longitude lie on the map is tested against published examples from Snyder, EPSG and NSIDC. Whether that place is on the grid is tested at the grid's edges.
- A sweep's angle at each column is tested by examples, and at the widest sweeps that are allowed. Only that test rules out an angle outside 0 to 90°, which would panic.
- Which readings and angles count as missing, how far apart two pixels are, and the shapes and weights of footprints are tested by examples, and against a slow, plain resampler on damaged passes around both poles.

**Rules that go further than the proofs.**
- A cell's brightness is the weighted mean. Where clear and cloudy pixels both reach a cell, its cloud share is right, and isn't NaN. These are tested against the plain resampler too.
- Changing cloudy pixels' readings changes no clear cell. A cloudy cell is bit for bit what it would be with no screen, and a tie in weight goes as it would with no screen.
- A swath has no holes between its pixels.
- The rules for skipping catch all of a lone wrong scan beside a short or damaged one, and take no sound scan for a wrong one because of gaps or missing positions.
- The flags' bytes are the same in any order of passes, and so are the passes' bytes and the legend in any order of three or more.
- The number of cores makes no difference, and nor does the size of the tiles that the work is split into.

**The whole library from Rust.** The proofs don't cover the conversions to and from Rust. Those are tested on simulated orbits over both poles, whose winners are known from their geometry. The tests include a scan that's moved whole, beside sound, short and damaged ones, times that are under a microsecond apart, a day of passes on a screened map, the 1 km grid read as bytes, and threads that share a map.

## What's checked at run time
The ranges of arguments, such as a grid's size, a sweep's width and the number of a layer that's read or screened, are checked on every call, and reach Rust as errors. So do the two panics that are named under "Refusals and reports".

## What isn't covered
- The library hasn't been run on real satellite data.
- No proof can tell whether a position is true. "Gaps and wrong positions" lists the wrong ones that get through.
- The proofs don't show that adding a pass finishes. Nor do they cover a call that runs out of memory, which can lose the map.

## Change the library
Start at swaths.stet, which has the calls that make, add to and read a map, and their claims. The rest of the code is in src/, and the tests of the whole library are in tests/. NOTES.md has the rules that a change must keep. These two commands check the proofs and run all the tests, including the Rust samples above.

```sh
stet prove --thorough
stet test --thorough --scripts
```
