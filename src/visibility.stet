// The built-in calculator: finds the seconds at which a site has a satellite in view, and prints
// them.
import io
import vectors { Vec3, vec3 }
import ./orbits { Orbit, equatorial_radius }
import ./sites { Site }
import ./windows { Span, Window, covers, is_merged }

const flattening = 1.0 / 298.257_223_563  // WGS 84

// The cone of sky above a site's minimum elevation.
type Sky { position: Vec3<F64>, up: Vec3<F64>, sine_of_min_elevation: F64 }

fn Sky.above(site: Site) -> Sky {
  (latitude, longitude) = (site.latitude.to_radians(), site.longitude.to_radians())
  up = vec3(latitude.cos() * longitude.cos(), latitude.cos() * longitude.sin(), latitude.sin())
  squash = (1.0 - flattening).powi(2)
  radius = equatorial_radius / (1.0 - (1.0 - squash) * up.z * up.z).sqrt()
  Sky {
    position: vec3(up.x, up.y, up.z * squash) * radius,
    up,
    sine_of_min_elevation: site.min_elevation.to_radians().sin(),
  }
}

// Returns how far a point is above the minimum elevation in km, which is negative if it's below.
fn Sky.clearance(self, point: Vec3<F64>) -> F64 {
  offset = point - @position
  offset.dot(@up) - offset.length() * @sine_of_min_elevation
}

// Returns how fast a satellite's clearance can change, in km a second.
fn Sky.max_clearance_rate(self, orbit: Orbit) -> F64 {
  orbit.speed_limit() * (1.0 + @sine_of_min_elevation.abs())
}

// What skipping ahead assumes of the geometry, and tests check: the clearance changes no faster
// than its limit, give or take half a second's worth for rounding, and both are of a sane size.
spec fn keeps_to_rate(sky: Sky, orbit: Orbit, span: Span) -> Bool {
  rate = sky.max_clearance_rate(orbit)
  0.1 <= rate <= 1000.0 and every from in span.start..span.end {
    clearance = sky.clearance(orbit.position(from))
    clearance.abs() <= 1e7 and every to in from..span.end {
      (sky.clearance(orbit.position(to)) - clearance).abs() <= rate * (F64(to - from) + 0.5)
    }
  }
}

// Returns the windows in which one satellite is at or above the site's minimum elevation.
//
// A fixed step could miss a short pass. So each step is only as long as the clearance can't reach 0
// in, which gives the same windows as trying every second.
pub fn passes(orbit: Orbit, site: Site, span: Span) -> List<Window> {
  claim terminates
  claim is_merged(result, span)
  claim if keeps_to_rate(Sky.above(site), orbit, span) {
    every second in span.start..span.end {
      covers(result, second) == (Sky.above(site).clearance(orbit.position(second)) >= 0.0)
    }
  }

  sky = Sky.above(site)
  rate = sky.max_clearance_rate(orbit)

  var found = List<Window>(), second: Int = span.start
  while second < span.end {
    invariant span.start <= second <= span.end and is_merged(found, span)
    invariant every window in found { window.end <= second }
    invariant if keeps_to_rate(sky, orbit, span) {
      every done in span.start..second {
        covers(found, done) == (sky.clearance(orbit.position(done)) >= 0.0)
      }
    }

    clearance = sky.clearance(orbit.position(second))
    next = min(second + steady_seconds(clearance, rate), span.end)
    prove if keeps_to_rate(sky, orbit, span) {
      every skipped in second + 1..next {
        (sky.clearance(orbit.position(skipped)) >= 0.0) == (clearance >= 0.0)
      }
    }

    if clearance >= 0.0 {
      if edit found.last() is some(last) and last.end == second {
        last.end = next
      } else {
        found.push(Window { start: second, end: next })
      }
    }

    second = next
  }

  found
}

// Returns how many seconds, counting this one, are sure to be on the same side of 0 as `clearance`.
fn steady_seconds(clearance: F64, rate: F64) -> Int {
  claim result >= 1
  claim every seconds in 1..result {
    every later: F64 {
      if 0.1 <= rate <= 1000.0
          and clearance.abs() <= 1e7
          and (later - clearance).abs() <= rate * (F64(seconds) + 0.5) {
        (later >= 0.0) == (clearance >= 0.0)
      }
    }
  }

  seconds = (clearance.abs() / rate).floor().to_int()
    else panic("an orbit has a limited size, and a speed above 0")
  max(seconds, 1)
}

spec fn lines_of(found: [Window]) -> [u8] {
  found.flat_map(pass => "{pass.start} {pass.end}\n".bytes)
}

// Prints a line for each pass, a satellite at a time.
pub fn print_passes(satellites: [Orbit], site: Site, span: Span) {
  // Every pass of every satellite is printed, since one that was left out would look like a gap.
  claim if succeeds {
    passes.calls.size == satellites.size
      and io.printed() == passes.calls.flat_map(call => lines_of(call.result else []))
  }

  claim before passes(orbit, seen_from, during) {
    passes.calls.size < satellites.size
      and identical(orbit, satellites[passes.calls.size])
      and identical(seen_from, site)
      and during == span
  }

  for done, orbit in satellites {
    invariant passes.calls.size == done
    invariant io.printed() == passes.calls.flat_map(call => lines_of(call.result else []))

    print_lines(passes(orbit, site, span))
  }
}

fn print_lines(found: [Window]) {
  claim if succeeds { io.printed() == lines_of(found) }

  io.with_stdout(add => for pass in found { add("{pass.start} {pass.end}\n") })
}
