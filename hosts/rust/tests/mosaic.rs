mod common;

use common::{contents, mosaic_of};
use ice_map::arctic_grid;
use ice_map::satellite::{degrees_off_track, receive, CLOUD, ICE, WATER};
use std::time::{Duration, UNIX_EPOCH};
use stet_swaths::borrowed::{mosaic_add, PassRef, ViewRef};
use stet_swaths::{
    stet, Array, CloudScreen, Grid, LegendEntry, Mosaic, Pass, Pole, Problem, Projection, Scanner,
    Sweep, View,
};

fn cell_at(grid: &Grid, latitude: f64, longitude: f64) -> usize {
    let point = grid.projection.locate(latitude, longitude).unwrap().unwrap();
    let column = ((point.x - grid.left) / grid.cell_size) as usize;
    ((grid.top - point.y) / grid.cell_size) as usize * grid.columns + column
}

#[test]
fn each_arctic_place_goes_to_the_pass_whose_track_is_nearest() {
    nearest_track_wins(arctic_grid(1400));
}

#[test]
fn each_antarctic_place_goes_to_the_pass_whose_track_is_nearest() {
    let arctic = arctic_grid(1400);
    let projection = Projection { pole: Pole::South, central_longitude: 0.0, ..arctic.projection };
    nearest_track_wins(Grid { projection, ..arctic });
}

/// The answer comes from the orbits alone. A swath reaches 10.48° to each side of its track. For a
/// southern grid, the orbits are mirrored in the equator.
fn nearest_track_wins(grid: Grid) {
    let sign = if grid.projection.pole == Pole::South { -1.0 } else { 1.0 };
    let orbits = [0, 3, 4];
    let mut passes = orbits.map(|orbit| receive(orbit, 401));
    for latitude in passes.iter_mut().flat_map(|pass| &mut pass.latitudes) {
        *latitude *= sign;
    }
    let sources = mosaic_of(&grid, None, &passes).sources().unwrap();
    let (mut filled, mut empty) = (0, 0);
    for (ring, spoke) in (0..200).flat_map(|ring| (0..360).map(move |spoke| (ring, spoke))) {
        let (latitude, longitude) = (70.0 + f64::from(ring) / 10.0, f64::from(spoke));
        let mut tracks = orbits.map(|orbit| (degrees_off_track(orbit, latitude, longitude), orbit));
        tracks.sort_by(|a, b| a.0.total_cmp(&b.0));
        let [(nearest, orbit), (second, _), _] = tracks;
        let source = sources[cell_at(&grid, f64::from(sign) * latitude, longitude)];
        if nearest > 10.7 {
            assert_eq!(source, None, "at {latitude}, {longitude}");
            empty += 1;
        } else if nearest < 10.45 {
            assert!(source.is_some(), "a hole at {latitude}, {longitude}");
            if second - nearest > 0.2 {
                assert_eq!(source, Some(orbit.into()), "at {latitude}, {longitude}");
                filled += 1;
            }
        }
    }
    assert!(filled > 50_000 && empty > 1_000);
}

#[test]
fn the_layers_agree_on_which_cells_are_empty_and_invent_no_category() {
    let mosaic = mosaic_of(&arctic_grid(500), None, &[receive(0, 201), receive(5, 201)]);
    let (kelvin, categories) = (mosaic.brightness(0).unwrap(), mosaic.categories(0).unwrap());
    for (cell, source) in mosaic.sources().unwrap().into_iter().enumerate() {
        match (source, categories[cell]) {
            (None, None) => assert!(kelvin[cell].is_nan()),
            (Some(0 | 5), Some(WATER | ICE | CLOUD)) => {
                assert!((228.0..290.0).contains(&kelvin[cell]))
            }
            other => panic!("cell {cell} has {other:?}"),
        }
    }
}

#[test]
fn an_antarctic_pass_is_accepted_on_an_arctic_map_and_wins_nothing() {
    let mut pass = receive(0, 201);
    for latitude in &mut pass.latitudes {
        *latitude = -*latitude;
    }
    let report = mosaic_of(&arctic_grid(200), None, &[]).add(&pass).unwrap();
    assert_eq!((report.covered_cells, report.won_cells), (0, 0));
}

#[test]
fn a_repeat_of_the_same_track_goes_to_the_newer_pass() {
    let older = receive(1, 101);
    let newer = Pass { id: 0, time: receive(2, 101).time, ..older.clone() };
    let mosaic = mosaic_of(&arctic_grid(200), None, &[newer, older]);
    assert_eq!(mosaic.sources().unwrap().into_iter().flatten().max(), Some(0));
}

#[test]
fn times_are_compared_in_whole_microseconds() {
    let (grid, pass) = (arctic_grid(50), receive(1, 101));
    let century = Duration::from_secs(100 * 365 * 86_400);
    for start in [UNIX_EPOCH - century, UNIX_EPOCH, UNIX_EPOCH + 100 * century] {
        // Pass 0 is the newer, but pass 1 wins a tie.
        let winner = |older: u64, newer: u64| {
            let passes = [(1, older), (0, newer)].map(|(id, nanoseconds)| Pass {
                id,
                time: start + Duration::from_nanos(nanoseconds),
                ..pass.clone()
            });
            mosaic_of(&grid, None, &passes).sources().unwrap().into_iter().flatten().max()
        };
        assert_eq!(winner(0, 999), Some(1));
        assert_eq!(winner(0, 1000), Some(0));
        assert_eq!(winner(999, 1000), Some(0));
    }
}

#[test]
fn threads_that_share_a_mosaic_get_the_same_map_in_any_order_with_or_without_a_screen() {
    let grid = arctic_grid(300);
    let passes: Vec<Pass> = (0..6).map(|orbit| receive(orbit, 151)).collect();
    for cloud_flag in [None, Some(CLOUD)] {
        let shared = std::sync::Mutex::new(mosaic_of(&grid, cloud_flag, &[]));
        std::thread::scope(|scope| {
            for pass in passes.iter().rev() {
                scope.spawn(|| shared.lock().unwrap().add(pass).unwrap());
            }
        });
        let in_order = mosaic_of(&grid, cloud_flag, &passes);
        assert!(contents(&shared.into_inner().unwrap()) == contents(&in_order), "{cloud_flag:?}");
    }
}

#[test]
fn arrays_can_be_lent() {
    let (grid, pass) = (arctic_grid(100), receive(0, 101));
    let View::Sweep(sweep) = pass.view else { unreachable!() };
    let lent = PassRef {
        id: pass.id,
        time: pass.time,
        scanner: pass.scanner,
        view: ViewRef::Sweep(sweep),
        latitudes: &pass.latitudes,
        longitudes: &pass.longitudes,
        brightness: &[&pass.brightness[0]],
        categories: &[&pass.categories[0]],
    };
    let mut mosaic = mosaic_of(&grid, None, &[]);
    mosaic_add(&mut mosaic, &lent).unwrap();
    assert!(contents(&mosaic) == contents(&mosaic_of(&grid, None, &[pass])));
}

#[test]
fn a_grid_under_a_pixel_is_covered_unless_its_cells_are_refused_as_too_small() {
    let (arctic, pass) = (arctic_grid(10), receive(0, 101));
    let middle = 200 * 101 + 50;
    let (latitude, longitude) = (pass.latitudes[middle].into(), pass.longitudes[middle].into());
    let point = arctic.projection.locate(latitude, longitude).unwrap().unwrap();
    for cell_size in [1e9, 1000.0, 1.0, 1e-80, 1e-200] {
        let (left, top) = (point.x - 0.5 * cell_size, point.y + 0.5 * cell_size);
        let grid = Grid { left, top, cell_size, rows: 1, columns: 1, ..arctic.clone() };
        match Mosaic::new(&grid, 1, 1) {
            Ok(mut mosaic) => assert_eq!(mosaic.add(&pass).unwrap().won_cells, 1, "{cell_size:e}"),
            Err(error) => assert!(cell_size < 1.0 && error.to_string().contains("cell_size")),
        }
    }
}

#[test]
fn mistakes_are_errors_that_leave_the_map_as_it_was() {
    let grid = arctic_grid(100);
    assert!(Mosaic::new(&Grid { cell_size: f64::NAN, ..grid.clone() }, 1, 1).is_err());
    assert!(Mosaic::new(&Grid { cell_size: 0.99, ..grid.clone() }, 1, 1).is_err());
    assert!(Mosaic::new(&Grid { left: 1e13, ..grid.clone() }, 1, 1).is_err());
    assert!(Mosaic::new(&Grid { rows: 1 << 40, columns: 1 << 40, ..grid.clone() }, 1, 1).is_err());
    assert!(Mosaic::new(&Grid { rows: 0, ..grid.clone() }, 1, 1).is_err());
    assert!(Mosaic::new(&Grid { rows: 1 << 29, columns: 1 << 29, ..grid.clone() }, 1, 1).is_err());

    let mut mosaic = mosaic_of(&grid, None, &[receive(0, 101)]);
    let before = contents(&mosaic);
    let mut short = receive(1, 101);
    short.categories[0].pop();
    let Err(stet::Error::Failed(problem)) = mosaic.add(&short) else { panic!("it wasn't refused") };
    assert_eq!(problem, Problem::WrongSize(Array::Categories(0)));
    assert_eq!(problem.to_string(), "category layer 0 must have one value for each latitude");

    let view = View::Sweep(Sweep { altitude: 705_000.0, half_angle: 70.0 });
    let error = mosaic.add(&Pass { view, ..receive(1, 101) }).unwrap_err();
    assert!(error.to_string().contains("the sweep must stay within the horizon"));
    assert!(mosaic.brightness(1).is_err() && mosaic.categories(1).is_err());
    assert!(contents(&mosaic) == before);
}

#[test]
fn a_screen_on_a_layer_that_the_map_lacks_is_refused() {
    let screened = |category_layers, layer| {
        let screen = CloudScreen { layer, values: vec![3, 4] };
        Mosaic::screened(&arctic_grid(10), 1, category_layers, &screen)
    };
    assert!(screened(1, 0).is_ok() && screened(2, 1).is_ok());
    for (category_layers, layer) in [(1, 1), (0, 0)] {
        let Err(error) = screened(category_layers, layer) else { panic!("it wasn't refused") };
        assert!(error.to_string().contains("there's no such layer of categories to screen"));
    }
}

#[test]
fn after_a_screened_day_only_cells_that_no_pass_saw_clear_hold_any_cloud() {
    let grid = arctic_grid(300);
    let passes: Vec<Pass> = (0..14).map(|orbit| receive(orbit, 151)).collect();
    let flags_alone =
        passes.chunks(1).map(|pass| mosaic_of(&grid, None, pass).categories(0).unwrap());
    let flags_alone: Vec<_> = flags_alone.collect();
    let read = |map: Mosaic| (map.sources().unwrap(), map.brightness(0).unwrap());
    let (plain_sources, plain_kelvin) = read(mosaic_of(&grid, None, &passes));
    let mosaic = mosaic_of(&grid, Some(CLOUD), &passes);
    let flags = mosaic.categories(0).unwrap();
    let (sources, kelvin) = read(mosaic);

    for (cell, flag) in flags.iter().enumerate() {
        if flags_alone.iter().any(|flags| matches!(flags[cell], Some(WATER | ICE))) {
            // Cloud is at 228 K, and the coldest ice is over 237 K.
            assert!(matches!(flag, Some(WATER | ICE)) && kelvin[cell] > 237.0, "cell {cell}");
        } else {
            assert_eq!(sources[cell], plain_sources[cell]);
            assert_eq!(kelvin[cell].to_bits(), plain_kelvin[cell].to_bits());
        }
    }
    assert!(flags.contains(&Some(CLOUD)) && sources != plain_sources);
}

#[test]
fn a_layer_that_the_map_lacks_is_refused_as_bytes() {
    let read = |category_layers, layer| {
        Mosaic::new(&arctic_grid(10), 1, category_layers).unwrap().category_bytes(layer, 255)
    };
    assert_eq!(read(2, 1).unwrap(), [255; 100]);
    let screened = mosaic_of(&arctic_grid(10), Some(CLOUD), &[]);
    for refused in [screened.category_bytes(1, 255), read(1, 1), read(0, 0)] {
        assert!(refused.unwrap_err().to_string().contains("there's no such layer of categories"));
    }
}

/// Four pixels that cover a few cells of a 25 km grid, far from those of other places up to 319.
fn small_pass(id: i64, place: u16) -> Pass {
    let (latitude, longitude) = (f32::from(66 + 2 * (place / 40)), f32::from(9 * (place % 40)));
    Pass {
        id,
        time: UNIX_EPOCH,
        scanner: Scanner { columns: 2, rows_per_scan: 1, max_spacing: 50_000.0 },
        view: View::ZenithAngles(vec![5.0; 4]),
        latitudes: vec![latitude, latitude, latitude + 0.2, latitude + 0.2],
        longitudes: vec![longitude, longitude + 0.5, longitude, longitude + 0.5],
        brightness: vec![vec![250.0; 4]],
        categories: vec![vec![ICE; 4]],
    }
}

#[test]
fn the_legend_gives_and_orders_times_in_whole_microseconds() {
    let century = Duration::from_secs(100 * 365 * 86_400);
    for start in [UNIX_EPOCH - century, UNIX_EPOCH, UNIX_EPOCH + 100 * century] {
        let after = |nanoseconds| start + Duration::from_nanos(nanoseconds);
        let mut mosaic = mosaic_of(&arctic_grid(224), None, &[]);
        let mut add = |id, place, nanoseconds| {
            let pass = Pass { time: after(nanoseconds), ..small_pass(id, place) };
            mosaic.add(&pass).unwrap().won_cells
        };
        let cells = [add(i64::MIN, 0, 1999), add(i64::MAX, 1, 1), add(0, 2, 999)];
        let legend = [
            LegendEntry { id: 0, time: after(0), cells: cells[2] },
            LegendEntry { id: i64::MAX, time: after(0), cells: cells[1] },
            LegendEntry { id: i64::MIN, time: after(1000), cells: cells[0] },
        ];
        assert_eq!(mosaic.source_bytes().unwrap().legend, legend);
    }
}

#[test]
fn too_many_passes_for_a_byte_is_an_error_that_leaves_the_map_as_it_was() {
    let passes: Vec<Pass> = (0..300).map(|place| small_pass(place.into(), place)).collect();
    let mosaic = mosaic_of(&arctic_grid(224), None, &passes);
    let before = mosaic.sources().unwrap();
    let Err(stet::Error::Failed(refusal)) = mosaic.source_bytes() else { panic!("it was read") };
    assert_eq!(refusal.to_string(), "300 passes hold cells, but a byte can only number 255");
    assert!(mosaic.sources().unwrap() == before);
}

#[test]
fn threads_can_read_the_1_km_grid_as_bytes_at_once() {
    let passes = [3, 0, 4].map(|orbit| receive(orbit, 151));
    let mosaic = mosaic_of(&arctic_grid(5600), Some(CLOUD), &passes);
    let (sources, flags) = (mosaic.sources().unwrap(), mosaic.categories(0).unwrap());
    let check = |fill| {
        let image = mosaic.source_bytes().unwrap();
        assert!(image.legend.iter().map(|entry| entry.id).eq([0, 3, 4]));
        let id_of = |&byte| (byte > 0).then(|| image.legend[usize::from(byte) - 1].id);
        assert!(image.bytes.iter().map(id_of).eq(sources.iter().copied()));
        for (entry, number) in image.legend.iter().zip(1..) {
            let cells = image.bytes.iter().filter(|&&byte| byte == number).count();
            assert_eq!(entry.cells, cells as i64);
        }
        let bytes = mosaic.category_bytes(0, fill).unwrap();
        assert!(bytes.into_iter().eq(flags.iter().map(|flag| flag.unwrap_or(fill))));
    };
    std::thread::scope(|scope| {
        for fill in [0, CLOUD, 255] {
            scope.spawn(move || check(fill));
        }
    });
}
