//! Draws a mosaic as a PPM picture: the ice on the left, and each cell's pass on the right.

use crate::satellite::CLOUD;
use stet_swaths::{stet, Grid, Mosaic};

type Color = [f32; 3];

const EMPTY: Color = [24.0, 24.0, 28.0];
const CLOUDY: Color = [190.0, 175.0, 160.0];
const WARM: Color = [12.0, 48.0, 100.0];
const COLD: Color = [245.0, 252.0, 255.0];

pub fn draw(grid: &Grid, mosaic: &Mosaic) -> Result<Vec<u8>, stet::CallError> {
    let (kelvin, categories) = (mosaic.brightness(0)?, mosaic.categories(0)?);
    let (sources, angles) = (mosaic.sources()?, mosaic.view_angles()?);

    let mut picture = format!("P6\n{} {}\n255\n", 2 * grid.columns, grid.rows).into_bytes();
    for row in 0..grid.rows {
        let cells = row * grid.columns..(row + 1) * grid.columns;
        let left = cells.clone().map(|cell| surface_color(categories[cell], kelvin[cell]));
        let right =
            cells.map(|cell| sources[cell].map_or(EMPTY, |id| pass_color(id, angles[cell])));
        picture.extend(left.chain(right).flatten().map(|level| level as u8));
    }
    Ok(picture)
}

fn surface_color(category: Option<u8>, kelvin: f32) -> Color {
    match category {
        None => EMPTY,
        Some(CLOUD) => CLOUDY,
        Some(_) => mix(COLD, WARM, ((kelvin - 243.0) / 35.0).clamp(0.0, 1.0).powi(2)),
    }
}

/// Each pass has its own hue, which darkens as the view slants.
fn pass_color(id: i64, angle: f32) -> Color {
    let hue = [0.0, 2.1, 4.2].map(|phase: f32| 165.0 + 85.0 * (2.4 * id as f32 + phase).cos());
    mix(hue, EMPTY, angle / 100.0)
}

fn mix(from: Color, to: Color, share: f32) -> Color {
    std::array::from_fn(|k| from[k] + (to[k] - from[k]) * share)
}
