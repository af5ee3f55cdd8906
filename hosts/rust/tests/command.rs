use std::process::Command;

fn ice_map() -> Command {
    Command::new(env!("CARGO_BIN_EXE_ice_map"))
}

/// Two passes of 1 km pixels, on cells of 2 km.
fn picture_on(cores: &str) -> Vec<u8> {
    let path = format!("{}/map-{cores}.ppm", env!("CARGO_TARGET_TMPDIR"));
    let output = ice_map().env("STET_CORES", cores).args([&path, "2", "1354", "2800"]).output();
    let output = output.unwrap();
    assert!(output.status.success());
    assert_eq!(String::from_utf8(output.stdout).unwrap().matches(" 0 skipped").count(), 2);
    std::fs::read(path).unwrap()
}

#[test]
fn full_size_passes_give_the_same_picture_on_one_core_and_on_four() {
    let picture = picture_on("1");
    let pixels = picture.strip_prefix(b"P6\n5600 2800\n255\n").unwrap();
    assert_eq!(pixels.len(), 5600 * 2800 * 3);
    assert!(pixels.chunks(3).filter(|&color| color != [24, 24, 28]).count() > 5_000_000);
    assert!(picture == picture_on("4"));
}

#[test]
fn explains_its_arguments() {
    let output = ice_map().output().unwrap();
    assert!(!output.status.success() && output.stderr.starts_with(b"usage:"));
}
