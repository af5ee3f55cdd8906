//! The batch job: receives passes one at a time, adds each to a map, and saves a picture of it.

use ice_map::{arctic_grid, picture, satellite};
use std::{error::Error, process::ExitCode, time::Instant};
use stet_swaths::{CloudScreen, Mosaic};

const SCREEN_OPTION: &str = "--screen-clouds";
const USAGE: &str =
    "usage: ice_map [--screen-clouds] OUT.ppm [PASSES PIXELS_PER_ROW CELLS_PER_SIDE]";

fn run() -> Result<(), Box<dyn Error>> {
    let args = std::env::args_os().skip(1).map(|arg| arg.into_string().map_err(|_| USAGE));
    let args: Vec<String> = args.collect::<Result<_, _>>()?;
    let is_screened = args.iter().any(|arg| arg == SCREEN_OPTION);
    let args: Vec<_> = args.iter().filter(|&arg| arg != SCREEN_OPTION).collect();
    if args.iter().any(|arg| arg.starts_with('-')) {
        return Err(USAGE.into());
    }
    let (path, passes, columns, side) = match args[..] {
        [path] => (path, 5, 1354, 1000),
        [path, passes, columns, side] => (path, passes.parse()?, columns.parse()?, side.parse()?),
        _ => return Err(USAGE.into()),
    };
    if columns < 101 {
        return Err("the simulated scanner needs at least 101 pixels per row".into());
    }

    let grid = arctic_grid(side);
    let mut mosaic = if is_screened {
        Mosaic::screened(&grid, 1, 1, &CloudScreen { layer: 0, values: vec![satellite::CLOUD] })?
    } else {
        Mosaic::new(&grid, 1, 1)?
    };
    for orbit in 0..passes {
        let pass = satellite::receive(orbit, columns);
        let start = Instant::now();
        let report = mosaic.add(&pass)?;
        let cleared =
            if is_screened { format!(", cleared {}", report.cleared_cells) } else { String::new() };
        println!(
            "pass {orbit}: {} pixels, {} skipped, won {} of {} cells{cleared} in {:.2?}",
            pass.latitudes.len(),
            report.skipped_pixels,
            report.won_cells,
            report.covered_cells,
            start.elapsed(),
        );
    }

    let picture = picture::draw(&grid, &mosaic)?;
    Ok(std::fs::write(path, picture).map_err(|error| format!("can't write {path}: {error}"))?)
}

fn main() -> ExitCode {
    match run() {
        Ok(()) => ExitCode::SUCCESS,
        Err(error) => {
            eprintln!("{error}");
            ExitCode::FAILURE
        }
    }
}
