use ice_map::arctic_grid;
use ice_map::satellite::{receive, CLOUD};
use std::ffi::{OsStr, OsString};
use std::os::unix::ffi::OsStrExt;
use std::process::{Command, Output};
use stet_swaths::Mosaic;

fn ice_map() -> Command {
    Command::new(env!("CARGO_BIN_EXE_ice_map"))
}

/// Two passes of 1 km pixels, on cells of 2 km.
fn picture_on(cores: &str) -> Vec<u8> {
    let path = format!("{}/map-{cores}.ppm", env!("CARGO_TARGET_TMPDIR"));
    let output = ice_map().env("STET_CORES", cores).args([&path, "2", "1354", "2800"]).output();
    let output = output.unwrap();
    assert!(output.status.success());
    assert_eq!(String::from_utf8(output.stdout).unwrap().matches(" 0 skipped").count(), 2);
    std::fs::read(path).unwrap()
}

#[test]
fn full_size_passes_give_the_same_picture_on_one_core_and_on_four() {
    let picture = picture_on("1");
    let pixels = picture.strip_prefix(b"P6\n5600 2800\n255\n").unwrap();
    assert_eq!(pixels.len(), 5600 * 2800 * 3);
    assert!(pixels.chunks(3).filter(|&color| color != [24, 24, 28]).count() > 5_000_000);
    assert!(picture == picture_on("4"));
}

#[test]
fn the_screen_option_clears_clouds_and_says_how_many() {
    // Returns what each pass printed that it cleared, and how many of the cells are cloudy.
    let run = |options: &[&str]| {
        let path = format!("{}/screen-{}.ppm", env!("CARGO_TARGET_TMPDIR"), options.len());
        let output = ice_map().args(options).args([&path, "5", "201", "400"]).output().unwrap();
        assert!(output.status.success());
        let printed = String::from_utf8(output.stdout).unwrap();
        let counts = printed.split(", cleared ").skip(1).map(|rest| rest.split(' ').next());
        let picture = std::fs::read(path).unwrap();
        let colors = picture.strip_prefix(b"P6\n800 400\n255\n").unwrap().chunks(3);
        (
            counts.map(|count| count.unwrap().parse().unwrap()).collect::<Vec<usize>>(),
            colors.filter(|&color| color == [190, 175, 160]).count(),
        )
    };

    let ((unprinted, cloudy), (cleared, still_cloudy)) = (run(&[]), run(&["--screen-clouds"]));
    assert!(unprinted.is_empty() && still_cloudy < cloudy);
    assert_eq!(cleared, cells_first_seen_clear());
}

/// For each pass, the cells that it sees clear and earlier ones saw only cloudy, with no screen.
fn cells_first_seen_clear() -> Vec<usize> {
    let mut only_cloudy = vec![None; 400 * 400];
    let mut counts = vec![0; 5];
    for (orbit, count) in (0..).zip(&mut counts) {
        let mut alone = Mosaic::new(&arctic_grid(400), 1, 1).unwrap();
        alone.add(&receive(orbit, 201)).unwrap();
        for (so_far, flag) in only_cloudy.iter_mut().zip(alone.categories(0).unwrap()) {
            let Some(flag) = flag else { continue };
            *count += usize::from(*so_far == Some(true) && flag != CLOUD);
            *so_far = Some(*so_far != Some(false) && flag == CLOUD);
        }
    }
    counts
}

/// Runs the job in an empty folder, and also returns the names of the files that it left there.
fn run_in(folder: &str, args: &[&OsStr]) -> (Output, Vec<OsString>) {
    let folder = format!("{}/{folder}-{}", env!("CARGO_TARGET_TMPDIR"), std::process::id());
    std::fs::create_dir(&folder).unwrap();
    let output = ice_map().current_dir(&folder).args(args).output().unwrap();
    let files = std::fs::read_dir(&folder).unwrap().map(|file| file.unwrap().file_name()).collect();
    std::fs::remove_dir_all(folder).unwrap();
    (output, files)
}

fn assert_only_prints_usage(folder: &str, args: &[&OsStr]) {
    let (output, files) = run_in(folder, args);
    assert!(files.is_empty(), "{args:?} wrote {files:?}");
    assert!(!output.status.success() && output.stdout.is_empty(), "{args:?}");
    assert!(output.stderr.starts_with(b"usage:"), "{args:?}");
}

#[test]
fn with_no_passes_it_prints_nothing_and_draws_an_empty_map() {
    let path = format!("{}/empty.ppm", env!("CARGO_TARGET_TMPDIR"));
    let output = ice_map().args([&path, "0", "101", "10"]).output().unwrap();
    assert!(output.status.success() && output.stdout.is_empty() && output.stderr.is_empty());
    let picture = std::fs::read(path).unwrap();
    assert_eq!(picture.strip_prefix(b"P6\n20 10\n255\n").unwrap(), [24, 24, 28].repeat(200));
}

#[test]
fn a_scanner_with_too_few_pixels_is_refused_and_no_file_is_written() {
    let (output, files) = run_in("narrow", &["map.ppm", "1", "100", "10"].map(OsStr::new));
    assert!(!output.status.success() && output.stdout.is_empty() && files.is_empty());
    assert_eq!(output.stderr, b"the simulated scanner needs at least 101 pixels per row\n");
}

#[test]
fn with_no_arguments_it_prints_the_usage_line() {
    assert_only_prints_usage("nothing", &[]);
}

#[test]
fn a_mistyped_option_is_not_taken_for_the_pictures_name() {
    for line in ["--screen-cloud", "--help", "-o 1 101 10"] {
        assert_only_prints_usage("mistyped", &Vec::from_iter(line.split(' ').map(OsStr::new)));
    }
}

#[test]
fn a_picture_whose_name_begins_with_a_dash_can_be_given_as_a_path() {
    let args = ["--screen-clouds", "./-o", "1", "101", "10"].map(OsStr::new);
    let (output, files) = run_in("path", &args);
    assert!(output.status.success());
    assert_eq!(files, ["-o"]);
}

#[test]
fn any_other_argument_with_a_leading_dash_gets_the_usage_line_wherever_it_is() {
    let mistakes: [&[u8]; 7] =
        [b"-", b"--", b"-1", b"-screen-clouds", b"--screen-clouds=1", b"--Screen-Clouds", b"-\xff"];
    let sound = ["map.ppm", "1", "101", "10", "--screen-clouds"].map(OsStr::new);
    for mistake in mistakes.map(OsStr::from_bytes) {
        for count in [4, 5, 1] {
            for at in 0..count {
                let mut args = sound[..count].to_vec();
                args[at] = mistake;
                assert_only_prints_usage("dashes", &args);
            }
        }
    }
}
