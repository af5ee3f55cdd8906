//! Simulates a scanner like MODIS in a polar orbit, by tracing each pixel's ray to a round Earth.
//! The pixels widen and the scans overlap toward the edges, as the real ones do.

use std::array::from_fn;
use std::time::{Duration, SystemTime};
use stet_swaths::{Pass, Scanner, Sweep, View};

pub const WATER: u8 = 10;
pub const ICE: u8 = 30;
pub const CLOUD: u8 = 70;

const EARTH_RADIUS: f64 = 6_371_000.0;
const ALTITUDE: f64 = 705_000.0;
const HALF_SWEEP: f64 = 55.0;
const ROWS_PER_SCAN: usize = 10;
const TRACK_DEGREES: f64 = 60.0;

type Vector = [f64; 3];

/// One pass over the Arctic. MODIS has 1,354 columns at 1 km, and 5,416 at 250 m.
pub fn receive(orbit: u32, columns: usize) -> Pass {
    let step = 2.0 * HALF_SWEEP.to_radians() / (columns - 1) as f64;
    let scan_arc = ROWS_PER_SCAN as f64 * step * ALTITUDE / EARTH_RADIUS;
    let rows = (TRACK_DEGREES.to_radians() / scan_arc) as usize * ROWS_PER_SCAN;
    let mut pass = Pass {
        id: orbit.into(),
        time: SystemTime::UNIX_EPOCH + Duration::from_secs(5_933) * orbit,
        scanner: Scanner {
            columns,
            rows_per_scan: ROWS_PER_SCAN,
            max_spacing: 10.0 * step * ALTITUDE,
        },
        view: View::Sweep(Sweep { altitude: ALTITUDE, half_angle: HALF_SWEEP }),
        latitudes: Vec::new(),
        longitudes: Vec::new(),
        brightness: vec![Vec::new()],
        categories: vec![Vec::new()],
    };

    for row in 0..rows {
        let frame = Frame::at(orbit, (row / ROWS_PER_SCAN) as f64 * scan_arc);
        let tilt = ((row % ROWS_PER_SCAN) as f64 - (ROWS_PER_SCAN - 1) as f64 / 2.0) * step;
        for column in 0..columns {
            let ground = frame.ground(column as f64 * step - HALF_SWEEP.to_radians(), tilt);
            let (kelvin, category) = scene(ground, orbit);
            pass.latitudes.push(ground[2].asin().to_degrees() as f32);
            pass.longitudes.push(ground[1].atan2(ground[0]).to_degrees() as f32);
            pass.brightness[0].push(kelvin);
            pass.categories[0].push(category);
        }
    }
    pass
}

/// The angle at the Earth's center between a place and an orbit's ground track, in degrees.
pub fn degrees_off_track(orbit: u32, latitude: f64, longitude: f64) -> f64 {
    let (latitude, longitude) = (latitude.to_radians(), longitude.to_radians());
    let [x, y, z] = Frame::at(orbit, 0.0).side;
    let sine = latitude.cos() * (x * longitude.cos() + y * longitude.sin()) + z * latitude.sin();
    sine.asin().abs().to_degrees()
}

/// The satellite's own axes.
struct Frame {
    up: Vector,
    forward: Vector,
    side: Vector,
}

impl Frame {
    /// `arc` is how far the pass has gone, in radians.
    fn at(orbit: u32, arc: f64) -> Frame {
        let (node_sin, node_cos) = (-24.7 * f64::from(orbit)).to_radians().sin_cos();
        let (lean_sin, lean_cos) = 98.2_f64.to_radians().sin_cos();
        let node = [node_cos, node_sin, 0.0];
        let apex = [-node_sin * lean_cos, node_cos * lean_cos, lean_sin];
        let (sin, cos) = ((90.0 - TRACK_DEGREES / 2.0).to_radians() + arc).sin_cos();
        Frame {
            up: from_fn(|k| node[k] * cos + apex[k] * sin),
            forward: from_fn(|k| apex[k] * cos - node[k] * sin),
            side: [node_sin * lean_sin, -node_cos * lean_sin, lean_cos],
        }
    }

    /// Where a ray meets the ground, as a unit vector.
    fn ground(&self, mirror: f64, tilt: f64) -> Vector {
        let (down, aside) = (mirror.cos() * tilt.cos(), mirror.sin() * tilt.cos());
        let height = 1.0 + ALTITUDE / EARTH_RADIUS;
        let range = height * down - (1.0 - height * height * (1.0 - down * down)).sqrt();
        let (up, forward, side) = (height - range * down, range * tilt.sin(), range * aside);
        from_fn(|k| self.up[k] * up + self.forward[k] * forward + self.side[k] * side)
    }
}

/// A cap of cracked ice, under clouds that drift between orbits. Returns kelvin and a category.
fn scene([x, y, z]: Vector, orbit: u32) -> (f32, u8) {
    let ripple = |scale: f64, drift: f64| {
        let (u, v) = (x * scale + drift, y * scale);
        (u + 1.3 * (0.7 * v).sin()).sin() * (v + 1.7 * (0.6 * u).cos()).cos()
    };
    let pack = z - 0.965 + 0.008 * ripple(14.0, 0.0) + 0.003 * ripple(55.0, 1.0);
    let texture = ripple(90.0, 2.0);
    if ripple(9.0, 0.05 * f64::from(orbit)) + 0.15 * texture > 0.92 {
        (228.0, CLOUD)
    } else if pack > 0.0 && (ripple(37.0, 3.0) + 0.3 * texture).abs() > 0.04 {
        ((258.0 - 450.0 * pack) as f32, ICE)
    } else {
        ((272.0 + 60.0 * (1.0 - z)) as f32, WATER)
    }
}
