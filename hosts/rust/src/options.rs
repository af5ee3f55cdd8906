//! Reads the batch job's command line.

use std::{error::Error, ffi::OsString};

const SCREEN_OPTION: &str = "--screen-clouds";
const USAGE: &str =
    "usage: ice_map [--screen-clouds] OUT.ppm [PASSES PIXELS_PER_ROW CELLS_PER_SIDE]";

pub struct Options {
    pub is_screened: bool,
    pub path: String,
    pub passes: u32,
    pub pixels_per_row: usize,
    pub cells_per_side: usize,
}

impl Options {
    pub fn parse(args: impl Iterator<Item = OsString>) -> Result<Options, Box<dyn Error>> {
        let (mut is_screened, mut words) = (false, Vec::new());
        for arg in args {
            match arg.to_str() {
                Some(SCREEN_OPTION) => is_screened = true,
                Some(word) if !word.starts_with('-') => words.push(word.to_owned()),
                _ => return Err(USAGE.into()),
            }
        }

        let (path, passes, pixels_per_row, cells_per_side) = match &words[..] {
            [path] => (path, 5, 1354, 1000),
            [path, passes, pixels, cells] => {
                (path, passes.parse()?, pixels.parse()?, cells.parse()?)
            }
            _ => return Err(USAGE.into()),
        };
        if pixels_per_row < 101 {
            return Err("the simulated scanner needs at least 101 pixels per row".into());
        }
        Ok(Options { is_screened, path: path.clone(), passes, pixels_per_row, cells_per_side })
    }
}
