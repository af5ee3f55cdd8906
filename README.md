# swaths
A library for Rust that resamples a scanning satellite's passes onto a polar grid. It estimates each pixel's footprint from its neighbors, and spreads it over the grid by elliptical weighting. Where passes overlap, the one looking most nearly straight down wins, and a tie goes to the newer. With a cloud screen, a clear view beats a cloudy one first. Each cell records which pass supplied it.

Grids are polar stereographic or equal-area (EASE-Grid), around either pole.

## Try it
Build the crate, and run the small batch job in hosts/rust. It simulates five MODIS-like passes, and draws the ice beside a map of which pass supplied each cell.

    stet build --lib rust swaths.stet -o dist/rust
    cargo run --release --manifest-path hosts/rust/Cargo.toml -- dist/ice.ppm

Add `--screen-clouds` to screen its simulated clouds, and print how many cells each pass cleared. Any other argument that begins with a dash gets the usage line, so write `./-o` for a picture named `-o`.

On four cores, a pass of 9 million pixels takes about a second on a 1 km grid of 31 million cells, and the job peaks at 1.7 GB. One of 145 million pixels takes 7 to 10 seconds and 5.7 GB on a 500 m grid.

## Use it
Add `stet_swaths = { path = "dist/rust" }` to your dependencies.

```rust
use std::time::SystemTime;
use stet_swaths::{Grid, Method, Mosaic, Pass, Pole, Projection, Scanner, View, WGS84};

fn main() -> Result<(), Box<dyn std::error::Error>> {
    // NSIDC's 25 km Arctic grid, with one layer of brightness and one of categories.
    let grid = Grid {
        projection: Projection {
            method: Method::Stereographic(70.0),
            pole: Pole::North,
            central_longitude: -45.0,
            ellipsoid: *WGS84,
        },
        left: -3_850_000.0,
        top: 5_850_000.0,
        cell_size: 25_000.0,
        columns: 304,
        rows: 448,
    };
    let mut mosaic = Mosaic::new(&grid, 1, 1)?;

    let report = mosaic.add(&Pass {
        id: 4711,
        time: SystemTime::now(),
        scanner: Scanner { columns: 2, rows_per_scan: 1, max_spacing: 50_000.0 },
        // Or View::Sweep(Sweep { altitude: 705_000.0, half_angle: 55.0 }), if you have no angles.
        view: View::ZenithAngles(vec![0.0, 2.0, 0.0, 2.0]),
        latitudes: vec![80.0, 80.0, 80.2, 80.2],
        longitudes: vec![10.0, 11.0, 10.0, 11.0],
        brightness: vec![vec![250.0, 252.0, f32::NAN, 271.0]],
        categories: vec![vec![0, 0, 4, 4]],
    })?;
    println!("{} pixels were skipped", report.skipped_pixels);

    // Each layer runs row after row from the top left.
    let (kelvin, flags) = (mosaic.brightness(0)?, mosaic.categories(0)?);
    for (cell, source) in mosaic.sources()?.into_iter().enumerate() {
        if let (Some(id), Some(flag)) = (source, flags[cell]) {
            println!("cell {cell}: {:.1} K and flag {flag}, from pass {id}", kelvin[cell]);
        }
    }
    Ok(())
}
```

- Lengths are in meters, and angles in degrees. A cell is at least 1 m wide.
- **Turn fill values in brightness into NaN,** or they're averaged as readings.
- `rows_per_scan` is how many rows one sweep takes (10 for MODIS), so that overlapping scans are sized correctly.
- `Sweep` is for a mirror whose pixels are evenly spaced in angle, with no columns cropped off. For VIIRS, a conical scanner or a cropped pass, give zenith angles.
- `max_spacing` should be about twice the widest pixel, as measured on the map. Neighbors that are farther apart are taken for a gap or a corrupt position, so that they can't smear across the map.
- **A short gap in reception is bridged,** unless you keep the lost rows with their positions missing. If the rows on each side of it are within `max_spacing`, and count as one scan or `rows_per_scan` is 1, they're stretched across it.
- **Positions that are wrong together can look real.** Positions that are stuck at one place are skipped. So is one scan that lies far from the two around it, even if one of those is cut short or has a few bad positions: once a quarter of any one of its rows is seen to be out of line with them, the scan keeps only the pixels that line up with two more scans. But a scan may be painted where it says, and not reported, if it's off by less than about `rows_per_scan` × `max_spacing`, is first or last, is beside a gap or a scan that's wholly missing (or lacks over three quarters of every row), or is one of several wrong ones in a row. So may a wrong piece that's under a quarter of a scan's width, just where the scan beside it is bad or cut short. If your receiver flags bad positions, turn them into NaN.
- **A pass whose pixels are all skipped is refused** with `NothingPlaced`, since `max_spacing` is most likely in kilometers. But it's accepted if it has positions, and either they all lie off the grid, or at least three quarters of them are in the other hemisphere, where the map stretches sound pixels apart. Missing positions don't count either way, and the equator isn't in the other hemisphere. Such a pass takes its id, wins nothing, and has its pixels counted as skipped.
- Categories are bytes. Pass wider flags as several layers, which all come from the same pixel.
- `borrowed::mosaic_add` takes slices in place of `Vec`s. `cargo doc` describes every field and error.

### Screen out clouds
To let a clear view beat a cloudy one, name one of the map's category layers, and the values in it that mean cloud. Then add passes as before.

```rust
let screen = stet_swaths::CloudScreen { layer: 0, values: vec![3, 4] };
let mut mosaic = Mosaic::screened(&grid, 1, 1, &screen)?;
for pass in &passes {
    println!("{} cloudy cells are now clear", mosaic.add(pass)?.cleared_cells);
}

// From 0 to 1, and NaN where the cell is empty.
let shares = mosaic.cloud_shares()?;
```

- A pass's look at a cell is clear or cloudy as is the pixel that weighs most there, so the cell's flag says which. A clear look beats a cloudy one, whatever their angles and times.
- A clear cell's brightness is the mean of its clear pixels alone, and is NaN in a layer where none of them has a reading. A cloudy cell is as it would be with no screen.
- **On a coarse grid, a clear cell may be mostly cloud.** Its share says how much of the weight there is that of cloudy pixels. The share plays no part in who wins.
- Without a screen, each filled cell's share is 0, and nothing is cleared.

### Read the passes and flags as bytes
To publish 8-bit images, read one byte for each cell. That works with or without a screen, and between one pass and the next.

```rust
// A cell's byte is its pass's place in the legend, counted from 1, or 0 if it's empty.
let passes = mosaic.source_bytes()?;
std::fs::write("passes.raw", &passes.bytes)?;
for (at, entry) in passes.legend.iter().enumerate() {
    println!("{} is pass {} of {:?}, with {} cells", at + 1, entry.id, entry.time, entry.cells);
}

// The first category layer, with 255 in its empty cells.
std::fs::write("flags.raw", mosaic.category_bytes(0, 255)?)?;
```

- The legend lists the passes that hold a cell now, oldest first, and of two with the same time, the lower id. So **a pass's number may change when another is added.** Publish each legend with its own bytes.
- **A byte can only number 255 passes.** While more than that hold cells, `source_bytes` fails with `TooManySources`. Passes that hold nothing don't count, and `sources` has no such limit.
- Choose a fill value that your flags never take, or the image won't tell those cells from empty ones.

## What's proved
A pixel *reaches* a cell if its weight there is above zero. A pass's *look* at a cell has the viewing angle of its pixel that weighs most there, and is clear or cloudy as that pixel is.

**Which pass supplies a cell**
- A new map is empty. Adding a pass either leaves a cell alone, or gives it that pass's id and all of that pass's layers. No cell goes blank again.
- Each cell goes to a clear look before a cloudy one, then to the smallest viewing angle, then the newest pass, and then the highest id.
- A pass competes for every cell that one of its pixels reaches, and changes no other.

**What a cell holds**
- Its categories and its viewing angle are those of one pixel, which weighs as much there as any of that pass's. A zenith angle that you gave is only rounded, to 0.01°.
- Its brightness lies between two readings that reach it, and is NaN just when none does. In a clear cell, that means readings of clear pixels. Each mean is clamped to that range, so the proof says nothing of where in it the value lies. It's only tested that it's the weighted mean, and that cloudy readings have no effect on a clear cell.
- An empty cell has no category, and its brightness, angle and cloud share are NaN.

**Cloud**
- A cell is cloudy just when its flag is one that the screen lists. Without a screen none is, and each filled cell's share is 0.
- Once any pass has had a clear look at a cell, the cell stays clear.
- A cell's share is exactly 0 if none of its pass's cloudy pixels reaches it, exactly 1 if no clear one does, and never below 0 or above 1. Where both kinds reach it, it's only tested that the share is right, and isn't NaN.
- A screen changes neither which pixels are skipped nor what any weighs, and so leaves the same cells empty.

**Where ice is drawn**
- A pixel is skipped just when it meets one of the rules for skipping in NOTES.md. Those rules don't catch every wrong position, and one that gets through is painted where it says.
- A cell takes its values only from pixels whose positions, right or wrong, lie near it: within 1.5 × `max_spacing` plus one cell, on each axis. So the tighter `max_spacing` is, the less a corrupt position can smear.
- If a pixel has a reading and isn't skipped, the cell that it lies in isn't left empty. This needs `max_spacing` to be at most 800 cells. That the cells between pixels are filled too is only tested.

Those last two rules cover every grid that's accepted, and a `max_spacing` from 1 m to a million km.

**Reading as bytes**
- An empty cell's byte is 0. Any other cell's byte is its pass's place in the legend, and that entry has the pass's id and time.
- The legend lists just the passes that hold a cell, once each, by time and then by id. Each count is the number of cells that have that entry's byte.
- Reading the passes is refused just when more than 255 hold cells, and never panics.
- The passes' bytes and the legend depend only on which pass's look holds each cell. Adding two passes in either order gives the same bytes and legend, if nothing is refused. Orders of three or more are only tested.
- A category layer's bytes are its values in the filled cells, and the fill value in the empty ones.
- Reading never changes the map. The compiler enforces that, since a read only borrows it.

**Refusals and reports**
- A pass whose arguments are in range is refused in just three cases:
  - Its id is taken.
  - Its layers or arrays don't fit.
  - It has readings, and every pixel that has one was skipped. But it's accepted if it has positions, and they all lie off the grid, or at least three quarters of them are in the other hemisphere.
- A refusal names the case that applies, and leaves the map unchanged.
- The ids that are taken are just those of the passes that were accepted. The grid and the screen never change.
- The four counts in a `Report` are exact.
- Reading a layer that exists never panics. Nor does adding a pass, unless the map already has 2³² passes, or a sweep's angle works out to be outside 0 to 90°. Only a test rules that out.

**Where the proofs stop**
- The rules above rely on some of the code's own formulas, so a mistake in one of these wouldn't break a proof. They're only tested:
  - where a latitude and longitude lie on the map, whether that's on the grid, and how far apart two pixels are;
  - a sweep's angle at each column;
  - which readings and angles count as missing;
  - a pixel's footprint and weights, beyond what "Where ice is drawn" says.
- No proof can tell whether a position is true. Rule 4 in NOTES.md lists wrong ones that get through.
- The proofs don't show that adding a pass finishes. They don't cover the conversions to and from Rust, or a call that runs out of memory, which can lose the map.

## What's only tested
- The projections, against published examples from Snyder, EPSG and NSIDC.
- A sweep's angles, by examples and at the widest sweeps that are allowed.
- Which readings and angles are missing, the shapes of footprints, the weights, the means and the cloud shares, by examples and against a slow, plain resampler on damaged passes around both poles.
- That a cloudy cell is bit for bit what it would be with no screen, that changing cloudy pixels' readings changes no clear cell, and that a tie in weight goes as it would with no screen.
- That the flags' bytes are the same in any order of passes, and that the passes' bytes and the legend are in any order of three or more.
- Which positions lie on the grid, at its edges.
- That the rules for skipping catch all of a lone wrong scan beside a short or damaged one, and take no sound scan for a wrong one because of gaps or missing positions.
- That a swath has no holes between its pixels, and that the size of the tiles and the number of cores make no difference.
- The whole library from Rust, on simulated orbits over both poles whose winners are known from their geometry. That includes a scan that's moved whole, beside sound, short and damaged ones, times that are under a microsecond apart, a day of passes on a screened map, the 1 km grid read as bytes, and threads that share a map. It hasn't been run on real satellite data.

## What's checked at run time
The ranges of arguments, such as a grid's size, a sweep's width and the number of a layer that's read or screened, are checked on every call, and reach Rust as errors. So do the two panics that are named under "Refusals and reports".
