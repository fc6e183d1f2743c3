import ./samples { AnyOrbit, Thousandths, between, extreme_orbits, noon, orbit_of }
import ./windows { Second }

const one_day = Span { start: noon, end: noon + 86_400 }

fn site_at(latitude: F64, longitude: F64, min_elevation: F64) -> Site {
  Site { name: "site", latitude, longitude, min_elevation }
}

// From the equator, it's 8.7 degrees short of a right angle away when it meets the horizon.
test "a geostationary satellite is seen up to 81.3 degrees away, all day" {
  orbit = orbit_of("42166.26,0,0,0,0,310.4606")  // over 30 degrees east
  expect passes(orbit, site_at(0.0, 30.0 + each(-81.2, 0.0, 81.2), 0.0), one_day)
    == [Window { start: one_day.start, end: one_day.end }]
  expect passes(orbit, site_at(0.0, 30.0 + each(-81.4, 81.4, 180.0), 0.0), one_day).is_empty()
}

// The pole is 6,356.752 km from the center, so the satellite is in view for
// 2 * (acos(6356.752 / 7000 * cos 10°) - 10°) = 33.16° of each turn, and a turn takes 5,836.4 s.
test "a polar satellite passes over the pole once in each orbit" {
  found = passes(orbit_of("7000,0,90,0,0,0"), site_at(90.0, 0.0, 10.0), one_day)
  expect found.size == 15
  expect found.all(pass => pass.length() is 537 | 538)
  expect every i in 1..found.size { found[i].start - found[i - 1].start is 5836 | 5837 }
}

test "a pass of a few seconds isn't missed" {
  found = passes(orbit_of("7000,0,90,0,0,0"), site_at(90.0, 0.0, 89.0), one_day)
  expect found.size == 15 and found.all(pass => pass.length() is 2 | 3)
}

table Sample | elements: Str {
  skimming   | "6400,0,170,10,0,0"
  low        | "6928,0.001,53,40,80,120"
  polar      | "7178,0,98.6,200,0,300"
  molniya    | "26562,0.74,63.4,10,270,350"
  stationary | "42166,0,3,0,0,0"
  longest    | "700000,0.99,120,0,9,359.9"
}

type RightAngle = Int where -90 <= it <= 90

test "skipping ahead gives the same windows as trying every second" (
  sample: Sample,
  latitude: RightAngle,
  longitude: u8,
  min_elevation: RightAngle,
) {
  orbit = orbit_of(sample.elements)
  site = site_at(F64(latitude), F64(longitude), F64(min_elevation))
  expect_same_as_every_second(orbit, site, Span { start: noon, end: noon + 6000 })
}

fn expect_same_as_every_second(orbit: Orbit, site: Site, span: Span) {
  sky = Sky.above(site)
  var seconds = List<Window>()
  for second in span.start..span.end {
    if sky.clearance(orbit.position(second)) >= 0.0 {
      seconds.push(Window { start: second, end: second + 1 })
    }
  }

  expect passes(orbit, site, span) == windows.merge(seconds, span)
}

data AnySite { latitude: Thousandths, longitude: Thousandths, min_elevation: Thousandths }

fn AnySite.site(self) -> Site {
  site_at(
    between(-90.0, 90.0, @latitude),
    between(-180.0, 360.0, @longitude),
    between(-90.0, 90.0, @min_elevation),
  )
}

// A random minimum elevation would seldom be crossed, so this one is just under or just over the
// satellite's elevation in the middle of the span.
test "skipping ahead misses no crossing, for any orbit, site and year" (
  sample: AnyOrbit,
  place: AnySite,
  middle: Second,
  is_under: Bool,
) {
  orbit = sample.orbit()
  sky = Sky.above(place.site())
  offset = orbit.position(middle) - sky.position
  elevation = (offset.dot(sky.up) / offset.length()).clamp(-1.0, 1.0).asin().to_degrees()
  mask = (elevation + if is_under { -0.01 } else { 0.01 }).clamp(-90.0, 90.0)
  span = Span {
    start: Second.of(middle - 1500) else middle,
    end: Second.of(middle + 1500) else middle,
  }

  expect_same_as_every_second(orbit, Site { ..place.site(), min_elevation: mask }, span)
}

// This is `keeps_to_rate`, which the proof of `passes` assumes, for one second and some later ones.
fn expect_keeps_to_rate(orbit: Orbit, site: Site, from: Int) {
  sky = Sky.above(site)
  rate = sky.max_clearance_rate(orbit)
  clearance = sky.clearance(orbit.position(from))
  expect 0.1 <= rate <= 1000.0 and clearance.abs() <= 1e7
  for seconds in [1, 10, 100, 1000] {
    change = sky.clearance(orbit.position(from + seconds)) - clearance
    expect change.abs() <= rate * (F64(seconds) + 0.5)
  }
}

test "the clearance keeps to its rate, for any orbit, site and year" (
  sample: AnyOrbit,
  place: AnySite,
  start: Second,
) {
  orbit = sample.orbit()
  for step in 0..50 {
    expect_keeps_to_rate(orbit, place.site(), start + step * step * step)
  }
}

test "the clearance keeps to its rate for the most extreme orbits" {
  for sample in extreme_orbits() {
    orbit = sample.orbit()
    for longitude in 0..360 by 10 {
      for mask in [-90.0, -45.0, 0.0, 45.0, 90.0] {
        expect_keeps_to_rate(orbit, site_at(0.0, F64(longitude), mask), noon)
      }
    }
  }
}
