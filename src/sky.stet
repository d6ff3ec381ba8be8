// Approximates the heights of the sun and the moon, and the moon's brightness. The series are the
// largest terms of those in Jean Meeus, "Astronomical Algorithms", chapters 12, 25 and 47. All
// angles are in degrees.

pub type Latitude = F64 where -90.0 <= it <= 90.0, "has to be from -90 to 90"
pub type Longitude = F64 where -180.0 <= it <= 180.0, "has to be from -180 to 180"

// North and east are positive.
pub data Place { latitude: Latitude, longitude: Longitude }

// The heights are those of the centers above a level horizon, without refraction.
pub data Sky {
  sun_height: F64,
  moon_height: F64,
  moon_brightness: F64,  // This is 1 for the nearest full moon, wherever the moon stands.
}

// At this height, refraction lifts the upper edge of the sun or the moon to the horizon.
pub const rising_height = -0.833

const earth_radius_km = 6371.0
const nearest_moon_km = 356_000.0

// The orbits run on a uniform time, which is this far ahead of UTC in the 2020s.
const uniform_time_lead_days = 69.0 / 86_400.0

fn sin(degrees: F64) -> F64 { degrees.to_radians().sin_full_range() }
fn cos(degrees: F64) -> F64 { degrees.to_radians().cos_full_range() }

// Returns the days since noon UTC on 1 January 2000, from which the series count.
fn days_since_2000(moment: Moment) -> F64 { F64(moment.seconds() - 946_728_000) / 86_400.0 }

fn centuries(days: F64) -> F64 { (days + uniform_time_lead_days) / 36_525.0 }

// A direction from the center of the Earth, measured along and across the ecliptic.
data Direction { longitude: F64, latitude: F64 }

data Moon { direction: Direction, distance_km: F64 }

fn sun_anomaly(t: F64) -> F64 { 357.52911 + 35_999.05029 * t }

fn sun_at(t: F64) -> Direction {
  mean = 280.46646 + (36_000.76983 + 0.0003032 * t) * t
  anomaly = sun_anomaly(t)
  center = (1.914602 - 0.004817 * t) * sin(anomaly) + 0.019993 * sin(2.0 * anomaly)
  aberration = 0.00569
  Direction { longitude: mean + center - aberration, latitude: 0.0 }
}

fn moon_at(t: F64) -> Moon {
  mean = 218.3164477 + (481_267.88123421 - 0.0015786 * t) * t
  d = 297.8501921 + (445_267.1114034 - 0.0018819 * t) * t  // the mean angle from the sun
  s = sun_anomaly(t)
  m = 134.9633964 + (477_198.8675055 + 0.0087414 * t) * t  // the moon's mean anomaly
  f = 93.272095 + (483_202.0175233 - 0.0036539 * t) * t    // the mean angle from its ascending node

  longitude = mean
    + 6.288774 * sin(m)
    + 1.274027 * sin(2.0 * d - m)
    + 0.658314 * sin(2.0 * d)
    + 0.213618 * sin(2.0 * m)
    - 0.185116 * sin(s)
    - 0.114332 * sin(2.0 * f)
    + 0.058793 * sin(2.0 * d - 2.0 * m)
    + 0.057066 * sin(2.0 * d - s - m)
    + 0.053322 * sin(2.0 * d + m)
    + 0.045758 * sin(2.0 * d - s)
    - 0.040923 * sin(s - m)
    - 0.03472 * sin(d)
    - 0.030383 * sin(s + m)
    + 0.015327 * sin(2.0 * d - 2.0 * f)
    - 0.012528 * sin(m + 2.0 * f)
    + 0.01098 * sin(m - 2.0 * f)
    + 0.010675 * sin(4.0 * d - m)
    + 0.010034 * sin(3.0 * m)
  latitude = 5.128122 * sin(f)
    + 0.280602 * sin(m + f)
    + 0.277693 * sin(m - f)
    + 0.173237 * sin(2.0 * d - f)
    + 0.055413 * sin(2.0 * d - m + f)
    + 0.046271 * sin(2.0 * d - m - f)
    + 0.032573 * sin(2.0 * d + f)
    + 0.017198 * sin(2.0 * m + f)
  distance_km = 385_001.0
    - 20_905.0 * cos(m)
    - 3699.0 * cos(2.0 * d - m)
    - 2956.0 * cos(2.0 * d)
    - 570.0 * cos(2.0 * m)
    + 246.0 * cos(2.0 * d - 2.0 * m)
    - 205.0 * cos(2.0 * d - s)

  Moon { direction: Direction { longitude, latitude }, distance_km }
}

// Returns the direction that is straight overhead at a place.
fn zenith(place: Place, sidereal_angle: F64, t: F64) -> Direction {
  tilt = 23.439291 - 0.0130042 * t
  angle = sidereal_angle + place.longitude
  x = cos(place.latitude) * cos(angle)
  y = cos(place.latitude) * sin(angle)
  z = sin(place.latitude)
  along = y * cos(tilt) + z * sin(tilt)
  across = z * cos(tilt) - y * sin(tilt)
  Direction {
    longitude: along.atan2(x).to_degrees(),
    latitude: across.atan2(along.hypot(x)).to_degrees(),
  }
}

fn Direction.angle_to(self, other: Direction) -> F64 {
  cosine = sin(@latitude) * sin(other.latitude)
    + cos(@latitude) * cos(other.latitude) * cos(@longitude - other.longitude)
  cosine.clamp(-1.0, 1.0).acos().to_degrees()  // Rounding can leave the cosine just past 1.
}

// This is Allen's phase law, by which a half moon is only a tenth as bright as a full one.
fn Moon.brightness(self, sun: Direction) -> F64 {
  phase_angle = 180.0 - @direction.angle_to(sun)
  dimming(0.026 * phase_angle + 4e-9 * phase_angle.powi(4))
    * (nearest_moon_km / @distance_km).powi(2)
}

// Returns the share of light that's left when it's this many magnitudes fainter.
fn dimming(magnitudes: F64) -> F64 { F64(10.0).pow(-0.4 * magnitudes) }

// `drift` moves the date by that many days and keeps the time of day. A fraction of a day gives the
// sky between one night's and the next's, so that a chart's curves can run smoothly across dates.
pub fn Place.sky_at(self, moment: Moment, drift: F64 = 0.0) -> Sky {
  days = days_since_2000(moment) + drift
  t = centuries(days)
  sidereal_angle = 280.46061837 + 360.98564736629 * days + 0.000387933 * t * t - 360.0 * drift
  overhead = zenith(self, sidereal_angle, t)
  sun = sun_at(t)
  moon = moon_at(t)

  // The moon is near enough to stand up to a degree lower than it does from the Earth's center.
  central_height = 90.0 - moon.direction.angle_to(overhead)
  rise = sin(central_height) - earth_radius_km / moon.distance_km
  Sky {
    sun_height: 90.0 - sun.angle_to(overhead),
    moon_height: rise.atan2(cos(central_height)).to_degrees(),
    moon_brightness: moon.brightness(sun),
  }
}

// Returns how much the moon lights the sky, from 0 when it's down to 1 for the nearest full moon
// straight overhead. A low moon shines through more air (Rozenberg's formula), and each thickness
// of clear air takes 0.2 magnitudes.
pub fn Sky.moonlight(self) -> F64 {
  if @moon_height <= rising_height { return 0.0 }
  rise = sin(min(@moon_height - rising_height, 90.0))  // Past 90, the sine would fall again.
  air_mass = 1.0 / (rise + 0.025 * (-11.0 * rise).exp())
  @moon_brightness * dimming(0.2 * (air_mass - 1.0))
}

pub type Phase = new_moon | first_quarter | full_moon | last_quarter

// Returns the phase that the moon has reached most recently.
pub fn latest_phase(moment: Moment) -> Phase {
  t = centuries(days_since_2000(moment))
  quarters = ((moon_at(t).direction.longitude - sun_at(t).longitude) / 90.0).floor()
  Phase.all[(quarters.to_int() else panic("a longitude is always a number")).floor_mod(4)]
}
