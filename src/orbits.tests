// A second way to find the sun and the moon, for sky.tests to compare with. It follows Paul
// Schlyter's "How to compute planetary positions": Kepler's ellipses, the moon's main
// perturbations, and heights from the hour angle. It has to share nothing with sky.stet. Angles are
// in degrees.

pub data Sighting {
  sun_height: F64,
  moon_height: F64,
  moon_distance_km: F64,
  elongation: F64,  // the angle between the sun and the moon
}

fn sin(angle: F64) -> F64 { angle.floor_mod(360.0).to_radians().sin() }
fn cos(angle: F64) -> F64 { sin(angle + 90.0) }
fn asin(sine: F64) -> F64 { sine.clamp(-1.0, 1.0).asin().to_degrees() }
fn atan2(y: F64, x: F64) -> F64 { y.atan2(x).to_degrees() }

// Returns the true anomaly, and the distance as a share of the mean distance.
fn on_ellipse(mean_anomaly: F64, eccentricity: F64) -> (F64, F64) {
  var anomaly = mean_anomaly
  for _ in 0..6 {
    anomaly = mean_anomaly + (eccentricity * sin(anomaly)).to_degrees()
  }

  x = cos(anomaly) - eccentricity
  y = (1.0 - eccentricity * eccentricity).sqrt() * sin(anomaly)
  (atan2(y, x), x.hypot(y))
}

// `along` and `across` are the body's longitude and latitude on the ecliptic.
fn height(along: F64, across: F64, tilt: F64, latitude: F64, sidereal_angle: F64) -> F64 {
  declination = asin(sin(across) * cos(tilt) + cos(across) * sin(tilt) * sin(along))
  ascension =
    atan2(cos(across) * sin(along) * cos(tilt) - sin(across) * sin(tilt), cos(across) * cos(along))
  asin(
    sin(latitude) * sin(declination)
      + cos(latitude) * cos(declination) * cos(sidereal_angle - ascension)
  )
}

pub fn sighting(latitude: F64, longitude: F64, moment: Moment) -> Sighting {
  days = F64(moment.seconds()) / 86_400.0 - 10_956.0  // since the start of 31 December 1999
  s = 356.047 + 0.9856002585 * days                   // the sun's mean anomaly
  sun_perigee = 282.9404 + 4.70935e-5 * days
  sun = sun_perigee + on_ellipse(s, 0.016709 - 1.151e-9 * days).0

  m = 115.3654 + 13.0649929509 * days  // the moon's mean anomaly
  node = 125.1228 - 0.0529538083 * days
  perigee = 318.0634 + 0.1643573223 * days
  f = m + perigee
  d = f + node - s - sun_perigee
  (anomaly, share) = on_ellipse(m, 0.0549)
  along = node
    + atan2(sin(anomaly + perigee) * cos(5.1454), cos(anomaly + perigee))
    - 1.274 * sin(m - 2.0 * d)
    + 0.658 * sin(2.0 * d)
    - 0.186 * sin(s)
    - 0.059 * sin(2.0 * m - 2.0 * d)
    - 0.057 * sin(m - 2.0 * d + s)
    + 0.053 * sin(m + 2.0 * d)
    + 0.046 * sin(2.0 * d - s)
    + 0.041 * sin(m - s)
    - 0.035 * sin(d)
    - 0.031 * sin(m + s)
    - 0.015 * sin(2.0 * f - 2.0 * d)
    + 0.011 * sin(4.0 * d - m)
    + 0.0105  // The moon goes this far in the 69 seconds by which UTC lags the orbits' time.
  across = asin(sin(anomaly + perigee) * sin(5.1454))
    - 0.173 * sin(f - 2.0 * d)
    - 0.055 * sin(m - f - 2.0 * d)
    - 0.046 * sin(m + f - 2.0 * d)
    + 0.033 * sin(f + 2.0 * d)
  earth_radii = 60.2666 * share - 0.58 * cos(m - 2.0 * d) - 0.46 * cos(2.0 * d)

  tilt = 23.4393 - 3.563e-7 * days
  sidereal_angle = s + sun_perigee + 180.0 + 360.0 * days.floor_mod(1.0) + longitude
  central_height = height(along, across, tilt, latitude, sidereal_angle)
  Sighting {
    sun_height: height(sun, 0.0, tilt, latitude, sidereal_angle),
    moon_height: central_height - asin(1.0 / earth_radii) * cos(central_height),
    moon_distance_km: 6378.14 * earth_radii,
    elongation: 90.0 - asin(cos(along - sun) * cos(across)),
  }
}
