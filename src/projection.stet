// Puts a latitude and longitude on a flat map whose center is a pole. The formulas are from Snyder,
// "Map Projections: A Working Manual", chapters 21 and 24.

// A finite distance in meters, above zero.
pub type Length = F64 where it > 0.0 and it.is_finite()

pub type Pole = north | south

// The shape of the Earth. A sphere's flattening is 0.
pub data Ellipsoid { equatorial_radius: Length, flattening: F64 }
  where 0.0 <= flattening < 1.0, "the flattening must be a fraction, such as 1 / 298.257"

export const wgs84 = Ellipsoid { equatorial_radius: 6_378_137.0, flattening: 1.0 / 298.257223563 }

// The latitude at which a stereographic map is true to scale. It's counted toward the map's own
// pole, so 70°S is 70.
pub type TrueScale = F64 where 0.0 <= it <= 90.0

pub type Method =
  // Polar stereographic, as in NSIDC's and OSI SAF's sea ice grids.
  | stereographic(TrueScale)
  // Lambert's azimuthal equal-area projection, as in EASE-Grid 2.0.
  | equal_area

// A polar map, whose x points right and y up, in meters from the pole.
pub data Projection {
  method: Method,
  pole: Pole,
  // In degrees east. This meridian runs down from the North Pole, or up from the South Pole.
  central_longitude: F64,
  ellipsoid: Ellipsoid,
} where -360.0 <= central_longitude <= 360.0

// A place on the map, in meters from the pole.
pub data Point { x: F64, y: F64 }

// Whether the two name a place on Earth. NaN and fill values don't.
pub inline fn is_position(latitude: F64, longitude: F64) -> Bool {
  -90.0 <= latitude <= 90.0 and -360.0 <= longitude <= 360.0
}

// Returns where a latitude and longitude in degrees lie on the map. Returns none for NaN, a
// latitude beyond ±90, a longitude beyond ±360, or the opposite pole.
export fn Projection.locate(self, latitude: F64, longitude: F64) -> Point? {
  Projector.new(self).locate(latitude, longitude)
}

// A projection with its constants worked out, for use on many pixels.
pub type Projector { projection: Projection, eccentricity: F64, scale: F64, polar_area: F64 }

pub fn Projector.new(projection: Projection) -> Projector {
  flattening = projection.ellipsoid.flattening
  eccentricity = (flattening * (2.0 - flattening)).sqrt()
  stretch = match projection.method {
    :stereographic(true_scale) => stereographic_stretch(true_scale.to_radians().sin(), eccentricity)
    :equal_area => 1.0
  }

  Projector {
    projection,
    eccentricity,
    scale: projection.ellipsoid.equatorial_radius * stretch,
    polar_area: area_to(1.0, eccentricity),
  }
}

pub fn Projector.locate(self, latitude: F64, longitude: F64) -> Point? {
  toward_pole = if @projection.pole is :north { 1.0 } else { -1.0 }
  poleward = latitude * toward_pole
  is_opposite_pole = poleward == -90.0
  if not is_position(latitude, longitude) or is_opposite_pole { return none }

  distance = @distance_from_pole(poleward.to_radians())
  if not distance.is_finite() { return none }  // It's within centimeters of the opposite pole.

  bearing = (longitude - @projection.central_longitude).to_radians()
  Point { x: distance * bearing.sin(), y: -toward_pole * distance * bearing.cos() }
}

fn Projector.distance_from_pole(self, latitude: F64) -> F64 {
  sine = latitude.sin()
  match @projection.method {
    :stereographic(_) => @scale * latitude.cos() / (1.0 + sine) * oblateness(sine, @eccentricity)

    // Within centimeters of the pole, rounding can take the difference below zero.
    :equal_area => @scale * max(@polar_area - area_to(sine, @eccentricity), 0.0).sqrt()
  }
}

// Snyder's m / t at the latitude with this sine. The cosine is canceled, so it works at the pole.
fn stereographic_stretch(sine: F64, eccentricity: F64) -> F64 {
  (1.0 + sine) / (1.0 - (eccentricity * sine).powi(2)).sqrt() / oblateness(sine, eccentricity)
}

// The factor by which Snyder's t differs from a sphere's.
fn oblateness(sine: F64, eccentricity: F64) -> F64 {
  (eccentricity * (eccentricity * sine).atanh()).exp()
}

// Snyder's q, which is proportional to the area from the equator to the latitude with this sine.
fn area_to(sine: F64, eccentricity: F64) -> F64 {
  if eccentricity == 0.0 { return 2.0 * sine }
  scaled = eccentricity * sine
  (1.0 - eccentricity * eccentricity)
    * (sine / (1.0 - scaled * scaled) + scaled.atanh() / eccentricity)
}
