// The built-in calculator: finds the seconds at which a site has a satellite in view.
import vectors { Vec3, vec3 }
import ./orbits { Orbit, equatorial_radius }
import ./sites { Site }
import ./windows { Span, Window }

const flattening = 1.0 / 298.257_223_563  // WGS 84

// The cone of sky above a site's minimum elevation.
type Sky { position: Vec3<F64>, up: Vec3<F64>, sine_of_min_elevation: F64 }

fn Sky.above(site: Site) -> Sky {
  (latitude, longitude) = (site.latitude.to_radians(), site.longitude.to_radians())
  up = vec3(latitude.cos() * longitude.cos(), latitude.cos() * longitude.sin(), latitude.sin())
  squash = (1.0 - flattening).powi(2)
  radius = equatorial_radius / (1.0 - (1.0 - squash) * up.z * up.z).sqrt()
  Sky {
    position: vec3(up.x, up.y, up.z * squash) * radius,
    up,
    sine_of_min_elevation: site.min_elevation.to_radians().sin(),
  }
}

// Returns how far a point is above the minimum elevation in km, which is negative if it's below.
fn Sky.clearance(self, point: Vec3<F64>) -> F64 {
  offset = point - @position
  offset.dot(@up) - offset.length() * @sine_of_min_elevation
}

// Returns the windows in which one satellite is at or above the site's minimum elevation.
//
// A fixed step could miss a short pass. So each step is only as long as the clearance can't reach 0
// in, which gives the same windows as trying every second.
pub fn passes(orbit: Orbit, site: Site, span: Span) -> List<Window> {
  sky = Sky.above(site)
  max_clearance_rate = orbit.speed_limit() * (1.0 + sky.sine_of_min_elevation.abs())

  var found = List<Window>(), second: Int = span.start
  while second < span.end {
    clearance = sky.clearance(orbit.position(second))
    steady_seconds = (clearance.abs() / max_clearance_rate).floor().to_int()
      else panic("an orbit has a limited size, and a speed above 0")
    next = min(second + max(steady_seconds, 1), span.end)

    if clearance >= 0.0 {
      if edit found.last() is some(last) and last.end == second {
        last.end = next
      } else {
        found.push(Window { start: second, end: next })
      }
    }

    second = next
  }

  found
}
