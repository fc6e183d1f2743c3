import ./samples {
  AnyOrbit, Thousandths, between, elements_file, elements_header, extreme_orbits, noon, orbit_of,
}
import ./windows { Second }

const day = 86_400

fn longitude(position: Vec3<F64>) -> F64 { position.y.atan2(position.x).to_degrees() }

test "a geostationary satellite stays over its longitude" {
  position = orbit_of("42166.26,0,0,0,0,310.4606").position(noon + each(0, 20_000, 30 * day))
  expect longitude(position).is_near(30.0, 0.01) and position.z == 0.0
}

test "a sun-synchronous orbit's node keeps pace with the sun" {
  node = orbit_of("7178.137,0,98.603,0,0,0").node_longitude
  expect (node.rate * F64(day)).to_degrees().is_near(-360.0, 0.001)
}

test "a Molniya orbit keeps its apogee over the north" {
  orbit = orbit_of("26562,0.74,63.435,0,270,180")
  apogee = orbit.position(noon)
  expect apogee.length().is_near(26_562.0 * 1.74, 0.001)
  expect (apogee.z / apogee.length()).asin().to_degrees().is_near(63.435, 0.001)
  expect (orbit.arg_of_perigee.rate * F64(365 * day)).to_degrees().is_near(0.0, 0.01)
}

// This is example 2-1 of Vallado's Fundamentals of Astrodynamics and Applications.
expect eccentric_anomaly(235.4.to_radians(), 0.4).to_degrees().is_near(220.512_074_767, 1e-6)

test "Kepler's equation is solved for the longest ellipses too" {
  eccentricity = each(0.0, 0.5, 0.9, 0.992)
  mean_anomaly = each(0.0, 1e-9, 0.01, 1.0, pi, 6.28, tau)
  anomaly = eccentric_anomaly(mean_anomaly, eccentricity)
  expect (anomaly - eccentricity * anomaly.sin()).is_near(mean_anomaly, 1e-12)
}

test "Kepler's equation is solved all round the ellipse, and ever closer to perigee" {
  for share in 0..=100 {
    eccentricity = between(0.0, 0.992, 10 * share)
    near = List.filled_by(60, n => 0.5.powi(n))
    for mean_anomaly in List.filled_by(1001, n => between(0.0, tau, n))
        + near
        + near.map(it => tau - it) {
      anomaly = eccentric_anomaly(mean_anomaly, eccentricity)
      expect (anomaly - eccentricity * anomaly.sin()).is_near(mean_anomaly, 1e-12)
    }
  }
}

// Thousands of years from the epoch, an angle's rounding moves a satellite by up to a few meters.
fn expect_within_limit(orbit: Orbit, second: Int) {
  moved = (orbit.position(second + 1) - orbit.position(second)).length()
  expect moved <= orbit.speed_limit() + 0.01
}

test "no orbit passes its speed limit, in any year" (sample: AnyOrbit, start: Second) {
  orbit = sample.orbit()
  for step in 0..100 { expect_within_limit(orbit, start + step * step * step) }
}

test "the most extreme orbits don't pass their speed limits" {
  for sample in extreme_orbits() {
    orbit = sample.orbit()
    for start in [noon, -62_167_219_200, 253_402_300_799] {
      for step in 0..20 { expect_within_limit(orbit, start + step) }
    }
  }
}

test "no satellite passes its speed limit" (elapsed: u16) {
  orbit = orbit_of(each("6500,0,180,0,0,0", "26562,0.74,63.4,10,270,0", "700000,0.99,120,0,9,0"))
  second = noon + Int(elapsed)
  expect (orbit.position(second + 1) - orbit.position(second)).length() <= orbit.speed_limit()
}

fn problem_with(text: Str) -> Text {
  _ = parse(text) catch e { return "{e}" }
  "none"
}

test "elements that aren't an orbit are refused" {
  expect problem_with(elements_header) == "it has no satellites"
  expect problem_with(elements_file("550,0,53,0,0,0")).contains("above the ground")
  expect problem_with(elements_file("7000,0.5,53,0,0,0")).contains("above the ground")
  expect problem_with(elements_file("6928000,0,53,0,0,0")).contains("within 1,500,000 km")
  expect problem_with(elements_file("7000,1,53,0,0,0")).contains("less than 1")
  expect problem_with(elements_file("7000,0,181,0,0,0")).contains("from 0 to 180")
  expect problem_with(elements_file("7000,0,53,0,0,361")).contains("from -360 to 360")
  expect problem_with(elements_file("{each("nan", "inf", "")},0,53,0,0,0")) != "none"
}
