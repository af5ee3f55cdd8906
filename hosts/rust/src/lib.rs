//! A small ground station. It has no antenna, so its passes are simulated.

pub mod picture;
pub mod satellite;

use stet_swaths::{Grid, Method, Pole, Projection, WGS84};

/// Has `cargo test` compile and run the README's samples.
#[cfg(doctest)]
#[doc = include_str!("../../../README.md")]
struct Readme;

/// NSIDC's Arctic map (EPSG:3413), 5,600 km square around the pole, with `side` cells each way.
pub fn arctic_grid(side: usize) -> Grid {
    Grid {
        projection: Projection {
            method: Method::Stereographic(70.0),
            pole: Pole::North,
            central_longitude: -45.0,
            ellipsoid: *WGS84,
        },
        left: -2_800_000.0,
        top: 2_800_000.0,
        cell_size: 5_600_000.0 / side as f64,
        columns: side,
        rows: side,
    }
}
