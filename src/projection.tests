const international = Ellipsoid { equatorial_radius: 6_378_388.0, flattening: 1.0 / 297.0 }
const sphere = Ellipsoid { equatorial_radius: 6_371_228.0, flattening: 0.0 }

fn lands_near(found: Point?, x: F64, y: F64, meters: F64) -> Bool {
  found is some(point) and (point.x - x).hypot(point.y - y) <= meters
}

fn arctic(method: Method, ellipsoid: Ellipsoid = wgs84) -> Projection {
  Projection { method, pole: :north, central_longitude: 0.0, ellipsoid }
}

test "Snyder's polar stereographic example" {
  map = Projection {
    method: :stereographic(71.0),
    pole: :south,
    central_longitude: -100.0,
    ellipsoid: international,
  }

  expect lands_near(map.locate(-75.0, 150.0), -1_540_033.6, -560_526.4, 0.2)
}

test "Snyder's equal-area example" {
  map = Projection { ..arctic(:equal_area, international), central_longitude: -100.0 }
  expect lands_near(map.locate(80.0, 5.0), 1_077_459.7, 288_704.5, 0.2)
}

test "EPSG's example of a map that's scaled by 0.994 at the pole" {
  found = arctic(:stereographic(90.0)).locate(73.0, 44.0)
  expect lands_near(found, 1_320_416.75 / 0.994, -1_367_331.57 / 0.994, 0.02)
}

test "the corner of NSIDC's Arctic grid, which is published to 0.01°" {
  hughes = Ellipsoid { equatorial_radius: 6_378_273.0, flattening: 1.0 / 298.279411123064 }
  map = Projection { ..arctic(:stereographic(70.0), hughes), central_longitude: -45.0 }
  expect lands_near(map.locate(30.98, 168.35), -3_850_000.0, 5_850_000.0, 1000.0)
}

test "a sphere's equator" {
  radius = sphere.equatorial_radius
  expect lands_near(arctic(:equal_area, sphere).locate(0.0, 90.0), radius * 2.0.sqrt(), 0.0, 1e-6)
  expect lands_near(arctic(:stereographic(90.0), sphere).locate(0.0, 0.0), 0.0, -2.0 * radius, 1e-6)
}

test "the pole is at the center, and the date line has no seam" {
  map = arctic(each(Method.equal_area, Method.stereographic(70.0)))
  expect lands_near(map.locate(90.0 - F64(each(0..20)) * 1e-8, 12.0), 0.0, 0.0, 0.5)

  east = map.locate(75.0, 180.0) else panic("it's on the map")
  expect lands_near(map.locate(75.0, -180.0), east.x, east.y, 1e-6)
}

test "fill values and the opposite pole are nowhere" {
  map = arctic(:stereographic(70.0))
  expect map.locate(each(-999.0, 90.01, -90.0, -89.99999999, F64.nan()), 0.0) is none
  expect map.locate(80.0, each(-999.0, F64.infinity(), F64.nan())) is none
}
