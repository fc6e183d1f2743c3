// Reads orbital elements, and works out where a satellite is.
//
// An orbit is a Kepler ellipse that drifts steadily because of the Earth's flattening (the secular
// effects of J2). Lengths are in km, times are in seconds and positions turn with the Earth.
import csv
import error
import math { pi, tau }
import vectors { Vec3, vec3 }

// These three are from WGS 84.
pub const equatorial_radius = 6378.137
const gravitational_parameter = 398_600.4418
const j2 = 1.082_629_8e-3

// The sidereal angle of Greenwich at noon UTC on 2000-01-01, and how much it grows in a second.
const j2000 = 946_728_000.0
const sidereal_angle_at_j2000 = 280.460_618_37.to_radians()
const earth_rotation_rate = 360.985_647_366_29.to_radians() / 86_400.0

// Beyond this, nothing orbits the Earth. It also catches a length that's given in meters.
const hill_radius = 1_500_000.0

type Angle = F64 where -360.0 <= it <= 360.0, "must be from -360 to 360"
type Inclination = F64 where 0.0 <= it <= 180.0, "must be from 0 to 180"
type Eccentricity = F64 where 0.0 <= it < 1.0, "must be at least 0 and less than 1"

// One row of the file: mean elements at `epoch`, with angles in degrees.
data Elements {
  epoch: Moment,
  semi_major_axis_km: F64,
  eccentricity: Eccentricity,
  inclination: Inclination,
  raan: Angle,
  arg_of_perigee: Angle,
  mean_anomaly: Angle,
}
  where semi_major_axis_km * (1.0 - eccentricity) > equatorial_radius,
    "the perigee must be above the ground",
    semi_major_axis_km * (1.0 + eccentricity) <= hill_radius,
    "the apogee must be within 1,500,000 km"

Elements is csv.Csv

// An angle in radians that changes at a steady rate.
data Drifting { at_epoch: F64, rate: F64 }

fn Drifting.after(self, seconds: F64) -> F64 { (@at_epoch + @rate * seconds).floor_mod(tau) }

pub type Orbit {
  pub readonly epoch: Moment,
  epoch_seconds: F64,  // the same, counted from 1970
  semi_major_axis: F64,
  eccentricity: F64,
  inclination: F64,
  node_longitude: Drifting,  // where the ascending node is, east of Greenwich
  arg_of_perigee: Drifting,
  mean_anomaly: Drifting,
}

// Reads a CSV file of elements. An empty one is refused, since it would look like one long gap.
pub fn parse(text: Str) -> List<Orbit> {
  rows = csv.decode<Elements>(text, ',', csv.RecordOptions { trim_cells: true })
  error.check(not rows.is_empty(), "it has no satellites")
  rows.map(elements => Orbit.new(elements))
}

fn Orbit.new(elements: Elements) -> Orbit {
  epoch_seconds = (elements.epoch - Moment.epoch()).float_seconds()
  axis = elements.semi_major_axis_km
  inclination = elements.inclination.to_radians()
  cosine = inclination.cos()
  roundness = 1.0 - elements.eccentricity.powi(2)
  mean_motion = (gravitational_parameter / axis.powi(3)).sqrt()
  drift = 0.75 * j2 * mean_motion * (equatorial_radius / (axis * roundness)).powi(2)
  greenwich = sidereal_angle_at_j2000 + earth_rotation_rate * (epoch_seconds - j2000)

  Orbit {
    epoch: elements.epoch,
    epoch_seconds,
    semi_major_axis: axis,
    eccentricity: elements.eccentricity,
    inclination,
    node_longitude: Drifting {
      at_epoch: elements.raan.to_radians() - greenwich,
      rate: -2.0 * drift * cosine - earth_rotation_rate,
    },
    arg_of_perigee: Drifting {
      at_epoch: elements.arg_of_perigee.to_radians(),
      rate: drift * (5.0 * cosine * cosine - 1.0),
    },
    mean_anomaly: Drifting {
      at_epoch: elements.mean_anomaly.to_radians(),
      rate: mean_motion + drift * roundness.sqrt() * (3.0 * cosine * cosine - 1.0),
    },
  }
}

// Returns the position from the Earth's center, with x toward longitude 0 and z toward the north.
pub fn Orbit.position(self, second: Int) -> Vec3<F64> {
  elapsed = F64(second) - @epoch_seconds
  anomaly = eccentric_anomaly(@mean_anomaly.after(elapsed), @eccentricity)
  from_perigee = vec3(
    @semi_major_axis * (anomaly.cos() - @eccentricity),
    @semi_major_axis * (1.0 - @eccentricity.powi(2)).sqrt() * anomaly.sin(),
    0.0,
  )

  from_node = turn_about_z(from_perigee, @arg_of_perigee.after(elapsed))
  tilted = vec3(from_node.x, from_node.y * @inclination.cos(), from_node.y * @inclination.sin())
  turn_about_z(tilted, @node_longitude.after(elapsed))
}

// Returns a speed that `position` never exceeds: the speed at perigee, plus the most that the
// turning of the ellipse and of the Earth can add, which is at apogee.
pub fn Orbit.speed_limit(self) -> F64 {
  at_perigee =
    @mean_anomaly.rate * @semi_major_axis * ((1.0 + @eccentricity) / (1.0 - @eccentricity)).sqrt()
  apogee = @semi_major_axis * (1.0 + @eccentricity)
  at_perigee + apogee * (@node_longitude.rate.abs() + @arg_of_perigee.rate.abs())
}

// The longest ellipses that `Elements` allows take about a dozen steps.
const max_newton_steps = 50

// Solves Kepler's equation by Newton's method, which converges from pi for every ellipse.
fn eccentric_anomaly(mean_anomaly: F64, eccentricity: F64) -> F64 {
  claim terminates

  var anomaly = pi
  for _ in 0..max_newton_steps {
    step =
      (anomaly - eccentricity * anomaly.sin() - mean_anomaly) / (1.0 - eccentricity * anomaly.cos())
    anomaly -= step
    if step.abs() < 1e-10 { return anomaly }
  }

  panic("Newton's method converges for every ellipse")
}

fn turn_about_z(point: Vec3<F64>, angle: F64) -> Vec3<F64> {
  (sine, cosine) = (angle.sin(), angle.cos())
  vec3(point.x * cosine - point.y * sine, point.x * sine + point.y * cosine, point.z)
}
