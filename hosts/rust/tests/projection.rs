use stet_swaths::{Method, Pole, Projection, WGS84};

fn antarctic(true_scale: f64) -> Projection {
    Projection {
        method: Method::Stereographic(true_scale),
        pole: Pole::South,
        central_longitude: 70.0,
        ellipsoid: *WGS84,
    }
}

#[test]
fn locates_the_example_in_epsg_guidance_note_7_2() {
    let point = antarctic(71.0).locate(-75.0, 120.0).unwrap().unwrap();
    assert!((point.x - 1_255_380.79).abs() < 0.01);
    assert!((point.y - 1_053_389.56).abs() < 0.01);
}

#[test]
fn rejects_a_projection_that_is_out_of_range() {
    assert!(antarctic(-71.0).locate(-75.0, 120.0).is_err());
}
