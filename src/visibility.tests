import ./samples { noon, orbit_of }

const one_day = Span { start: noon, end: noon + 86_400 }

fn site_at(latitude: F64, longitude: F64, min_elevation: F64) -> Site {
  Site { name: "site", latitude, longitude, min_elevation }
}

// From the equator, it's 8.7 degrees short of a right angle away when it meets the horizon.
test "a geostationary satellite is seen up to 81.3 degrees away, all day" {
  orbit = orbit_of("42166.26,0,0,0,0,310.4606")  // over 30 degrees east
  expect passes(orbit, site_at(0.0, 30.0 + each(-81.2, 0.0, 81.2), 0.0), one_day)
    == [Window { start: one_day.start, end: one_day.end }]
  expect passes(orbit, site_at(0.0, 30.0 + each(-81.4, 81.4, 180.0), 0.0), one_day).is_empty()
}

// The pole is 6,356.752 km from the center, so the satellite is in view for
// 2 * (acos(6356.752 / 7000 * cos 10°) - 10°) = 33.16° of each turn, and a turn takes 5,836.4 s.
test "a polar satellite passes over the pole once in each orbit" {
  found = passes(orbit_of("7000,0,90,0,0,0"), site_at(90.0, 0.0, 10.0), one_day)
  expect found.size == 15
  expect found.all(pass => pass.length() is 537 | 538)
  expect every i in 1..found.size { found[i].start - found[i - 1].start is 5836 | 5837 }
}

test "a pass of a few seconds isn't missed" {
  found = passes(orbit_of("7000,0,90,0,0,0"), site_at(90.0, 0.0, 89.0), one_day)
  expect found.size == 15 and found.all(pass => pass.length() is 2 | 3)
}

table Sample | elements: Str {
  skimming   | "6400,0,170,10,0,0"
  low        | "6928,0.001,53,40,80,120"
  polar      | "7178,0,98.6,200,0,300"
  molniya    | "26562,0.74,63.4,10,270,350"
  stationary | "42166,0,3,0,0,0"
  longest    | "700000,0.99,120,0,9,359.9"
}

type RightAngle = Int where -90 <= it <= 90

test "skipping ahead gives the same windows as trying every second" (
  sample: Sample,
  latitude: RightAngle,
  longitude: u8,
  min_elevation: RightAngle,
) {
  orbit = orbit_of(sample.elements)
  site = site_at(F64(latitude), F64(longitude), F64(min_elevation))
  sky = Sky.above(site)
  span = Span { start: noon, end: noon + 6000 }

  var seconds = List<Window>()
  for second in span.start..span.end {
    if sky.clearance(orbit.position(second)) >= 0.0 {
      seconds.push(Window { start: second, end: second + 1 })
    }
  }

  expect passes(orbit, site, span) == windows.merge(seconds, span)
}
