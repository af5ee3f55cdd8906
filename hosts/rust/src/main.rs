//! The batch job: receives passes one at a time, adds each to a map, and saves a picture of it.

mod options;

use ice_map::{arctic_grid, picture, satellite};
use options::Options;
use std::time::{Duration, Instant};
use std::{error::Error, process::ExitCode};
use stet_swaths::{CloudScreen, Mosaic, Pass, Report};

/// The part to copy: make a map, add each pass to it, and then read it, as `picture::draw` does.
fn run(options: &Options) -> Result<(), Box<dyn Error>> {
    // The map has one layer of brightness and one of categories.
    let grid = arctic_grid(options.cells_per_side);
    let mut mosaic = if options.is_screened {
        Mosaic::screened(&grid, 1, 1, &CloudScreen { layer: 0, values: vec![satellite::CLOUD] })?
    } else {
        Mosaic::new(&grid, 1, 1)?
    };

    for orbit in 0..options.passes {
        let pass = satellite::receive(orbit, options.pixels_per_row);
        let start = Instant::now();
        let report = mosaic.add(&pass)?;
        print_report(&pass, &report, options.is_screened, start.elapsed());
    }

    save(&options.path, &picture::draw(&grid, &mosaic)?)
}

fn print_report(pass: &Pass, report: &Report, is_screened: bool, elapsed: Duration) {
    let cleared =
        if is_screened { format!(", cleared {}", report.cleared_cells) } else { String::new() };
    println!(
        "pass {}: {} pixels, {} skipped, won {} of {} cells{cleared} in {elapsed:.2?}",
        pass.id,
        pass.latitudes.len(),
        report.skipped_pixels,
        report.won_cells,
        report.covered_cells,
    );
}

fn save(path: &str, picture: &[u8]) -> Result<(), Box<dyn Error>> {
    std::fs::write(path, picture).map_err(|error| format!("can't write {path}: {error}").into())
}

fn main() -> ExitCode {
    match Options::parse(std::env::args_os().skip(1)).and_then(|options| run(&options)) {
        Ok(()) => ExitCode::SUCCESS,
        Err(error) => {
            eprintln!("{error}");
            ExitCode::FAILURE
        }
    }
}
