//! Builds and reads maps that have one layer of each kind.

use stet_swaths::{CloudScreen, Grid, Mosaic, Pass};

/// A map of sound passes. If there's a `cloud_flag`, the map is screened for it.
pub fn mosaic_of(grid: &Grid, cloud_flag: Option<u8>, passes: &[Pass]) -> Mosaic {
    let mut mosaic = match cloud_flag {
        Some(flag) => Mosaic::screened(grid, 1, 1, &CloudScreen { layer: 0, values: vec![flag] }),
        None => Mosaic::new(grid, 1, 1),
    }
    .unwrap();
    for pass in passes {
        assert_eq!(mosaic.add(pass).unwrap().skipped_pixels, 0);
    }
    mosaic
}

/// All that a caller can read. Floats are given as bits, so that NaN equals NaN.
pub fn contents(mosaic: &Mosaic) -> impl PartialEq {
    let bits = |layer: Vec<f32>| layer.into_iter().map(f32::to_bits).collect::<Vec<_>>();
    let floats = (bits(mosaic.brightness(0).unwrap()), bits(mosaic.view_angles().unwrap()));
    let shares = bits(mosaic.cloud_shares().unwrap());
    let bytes = (mosaic.source_bytes().unwrap(), mosaic.category_bytes(0, 255).unwrap());
    (mosaic.sources().unwrap(), mosaic.categories(0).unwrap(), floats, shares, bytes)
}
