//! The batch job's first pass at its full size, with wrong positions and lost rows.

mod common;

use common::{contents, mosaic_of};
use ice_map::arctic_grid;
use ice_map::satellite::receive;
use std::ops::Range;
use std::sync::LazyLock;
use stet_swaths::{Pass, Report};

const COLUMNS: usize = 1354;
static PASS: LazyLock<Pass> = LazyLock::new(|| receive(0, COLUMNS));

fn pixels(rows: Range<usize>, columns: Range<usize>) -> Vec<usize> {
    rows.flat_map(|row| columns.clone().map(move |column| row * COLUMNS + column)).collect()
}

fn whole_rows(rows: Range<usize>) -> Vec<usize> {
    pixels(rows, 0..COLUMNS)
}

fn keeping_rows(is_kept: impl Fn(usize) -> bool) -> Pass {
    let kept = || (0..PASS.latitudes.len()).filter(|pixel| is_kept(pixel / COLUMNS));
    Pass {
        latitudes: kept().map(|pixel| PASS.latitudes[pixel]).collect(),
        longitudes: kept().map(|pixel| PASS.longitudes[pixel]).collect(),
        brightness: vec![kept().map(|pixel| PASS.brightness[0][pixel]).collect()],
        categories: vec![kept().map(|pixel| PASS.categories[0][pixel]).collect()],
        view: PASS.view.clone(),
        ..*PASS
    }
}

/// Adds to these pixels' longitudes. Adding NaN makes their positions missing.
fn moved(pass: &Pass, pixels: &[usize], degrees: f32) -> Pass {
    let mut pass = pass.clone();
    for &pixel in pixels {
        pass.longitudes[pixel] += degrees;
    }
    pass
}

/// The report and the map that the pass gives alone.
fn outcome(pass: &Pass) -> (Report, impl PartialEq) {
    let mut mosaic = mosaic_of(&arctic_grid(1400), None, &[]);
    (mosaic.add(pass).unwrap(), contents(&mosaic))
}

/// Moving the `wrong` pixels by 90° must give just what leaving out their positions does.
#[track_caller]
fn assert_skipped_as_if_missing(pass: &Pass, wrong: &[usize], skipped: i64) {
    let found = outcome(&moved(pass, wrong, 90.0));
    assert_eq!(found.0.skipped_pixels, skipped);
    assert!(found == outcome(&moved(pass, wrong, f32::NAN)));
}

#[test]
fn a_scan_that_is_moved_whole_is_skipped_like_one_that_is_missing() {
    let [shifted, missing] = [3.0, f32::NAN].map(|degrees| {
        let mut pass = PASS.clone();
        for pixel in whole_rows(3000..3010) {
            pass.latitudes[pixel] -= degrees;
        }
        outcome(&pass)
    });
    assert_eq!(shifted.0.skipped_pixels, 13_540);
    assert!(shifted == missing);
}

#[test]
fn a_wrong_scan_is_skipped_when_the_next_is_cut_short() {
    for rows in [3014, 3012, 3019, 3020] {
        let pass = keeping_rows(|row| row < rows);
        assert_skipped_as_if_missing(&pass, &whole_rows(3000..3010), 13_540);
    }

    // A scan that's cut to one row is skipped too.
    let pass = keeping_rows(|row| row < 3011);
    assert_skipped_as_if_missing(&pass, &whole_rows(3000..3010), 14_894);
}

#[test]
fn a_wrong_scan_is_skipped_beside_a_position_or_a_row_that_is_moved_or_missing() {
    for (bad, skipped) in [
        (pixels(993..994, 50..51), 13_541),
        (whole_rows(993..994), 14_894),
        (whole_rows(1013..1014), 14_894),
    ] {
        for degrees in [20.0, f32::NAN] {
            let pass = moved(&PASS, &bad, degrees);
            assert_skipped_as_if_missing(&pass, &whole_rows(1000..1010), skipped);
        }
    }
}

#[test]
fn a_wrong_scan_is_skipped_among_scattered_wrong_positions() {
    let scattered: Vec<_> = (0..PASS.latitudes.len()).step_by(97).collect();
    assert_skipped_as_if_missing(&moved(&PASS, &scattered, 20.0), &whole_rows(1000..1010), 125_055);
}

#[test]
fn only_the_wrong_half_of_a_scan_is_skipped() {
    assert_skipped_as_if_missing(&PASS, &pixels(1000..1010, 0..677), 6_770);
    let cut_short = keeping_rows(|row| row < 3014);
    assert_skipped_as_if_missing(&cut_short, &pixels(3000..3010, 0..677), 6_770);
}

#[test]
fn a_sound_scan_after_a_gap_is_kept_before_another_gap_or_a_short_scan() {
    let alone = keeping_rows(|row| !matches!(row, 700..=999 | 1010..=1309));
    let near_the_end = keeping_rows(|row| matches!(row, 0..=2699 | 3000..=3013));
    for pass in [alone, near_the_end] {
        assert_eq!(outcome(&pass).0.skipped_pixels, 0);
    }
}

#[test]
fn a_pass_over_the_other_pole_is_accepted_with_one_corrupt_latitude() {
    let mut pass = keeping_rows(|row| (3000..3100).contains(&row));
    for latitude in &mut pass.latitudes {
        *latitude = -*latitude;
    }
    pass.latitudes[50 * COLUMNS + 600] *= -1.0;
    let (report, _) = outcome(&pass);
    assert_eq!((report.skipped_pixels, report.covered_cells), (135_400, 0));
}
