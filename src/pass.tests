const five: [F32; 5] = [1.0, 2.0, 3.0, 4.0, 5.0]

fn one_row(view: View) -> Pass {
  Pass {
    id: 1,
    time: Moment.epoch(),
    scanner: Scanner { columns: 5, rows_per_scan: 1, max_spacing: 1000.0 },
    view,
    latitudes: five,
    longitudes: five,
    brightness: [],
    categories: [],
  }
}

test "MODIS sweeps to 55°, and sees the edge of its swath at 65.5°" {
  pass = one_row(:sweep(Sweep { altitude: 705_000.0, half_angle: 55.0 }))
  expect List.filled_by(5, pixel => pass.angle(pixel)) == [6548, 3085, 0, 3085, 6548]
}

test "a higher satellite sees more of a slant at the same mirror angle" {
  low = one_row(:sweep(Sweep { altitude: 705_000.0, half_angle: 55.0 }))
  high = one_row(:sweep(Sweep { altitude: 833_000.0, half_angle: 55.0 }))
  expect high.angle(1) is some(far) and low.angle(1) is some(near) and far > near
}

test "given angles are rounded to a hundredth of a degree" {
  angles: [F32; 5] = [0.0, 10.004, 10.006, 53.1, 90.0]
  pass = one_row(:zenith_angles(angles))
  expect pass.has_angle(each(0..5))
  expect List.filled_by(5, pixel => pass.angle(pixel)) == [0, 1000, 1001, 5310, 9000]
}

test "an angle outside 0 to 90 is missing" {
  angles: [F32; 5] = [-999.0, -0.001, 90.001, F32.nan(), F32.infinity()]
  expect not one_row(:zenith_angles(angles)).has_angle(each(0..5))
}

test "a pixel has a reading if any layer has" {
  nan = F32.nan()
  visible: [F32; 5] = [1.0, nan, 1.0, nan, F32.infinity()]
  thermal: [F32; 5] = [1.0, 1.0, nan, nan, nan]
  layers = [visible[..], thermal[..]]
  pass = Pass { ..one_row(:zenith_angles(five)), brightness: layers }
  expect List.filled_by(5, pixel => pass.has_reading(pixel)) == [true, true, true, false, false]
}

test "an array of the wrong size is named" {
  pass = one_row(:zenith_angles(five))
  layers = [five[..], five[1..]]
  flags = ["six by".bytes]
  expect pass.mismatched_array() is none
  expect Pass { ..pass, longitudes: [] }.mismatched_array() == :longitudes
  expect one_row(:zenith_angles(five[1..])).mismatched_array() == :zenith_angles
  expect Pass { ..pass, brightness: layers }.mismatched_array() == :brightness(1)
  expect Pass { ..pass, categories: flags }.mismatched_array() == :categories(0)
}

type Share = F64 where 0.0 <= it <= 1.0
type Columns = Size where 2 <= it <= 300

// The proof that adding a pass never panics leaves this to be tested.
test "any sweep that's allowed has angles that grow alike to both sides" (
  altitude: Length,
  share: Share,
  columns: Columns,
) {
  // The widest sweep that's allowed, to the last bit.
  var widest = (mean_earth_radius / (mean_earth_radius + altitude)).asin().to_degrees()
  while zenith_sine(altitude, widest) > 1.0 { widest = F64.from_bits(widest.bits() - 1) }

  for half_angle in [widest, widest * share] {
    zeros = List.filled(columns, F32(0.0))
    plain = one_row(:sweep(Sweep { altitude, half_angle }))
    scanner = Scanner { ..plain.scanner, columns }
    angles = Pass { ..plain, scanner, latitudes: zeros, longitudes: zeros }.sweep_angles()
    expect angles.size == columns and angles == angles.reversed()
    expect angles[columns / 2..].is_sorted()
  }
}
