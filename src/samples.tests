// Inputs that several modules' tests share.
import ./coverage { Outcome }
import ./orbits { Orbit }
import ./windows { Window }

pub fn windows_of(pairs: [(Int, Int)]) -> List<Window> {
  pairs.map(((start, end)) => Window { start, end })
}

pub fn known(pairs: [(Int, Int)]) -> Outcome { :known(windows_of(pairs)) }

pub const elements_header =
  "name,epoch,semi_major_axis_km,eccentricity,inclination,raan,arg_of_perigee,mean_anomaly\n"

// Noon UTC on 2000-01-01, when Greenwich was 280.46 degrees east of the equinox.
pub const noon = 946_728_000

// Returns a file with one satellite, which has these six elements at `noon`.
pub fn elements_file(elements: Str) -> Text {
  "{elements_header}one,2000-01-01T12:00:00Z,{elements}\n"
}

pub fn orbit_of(elements: Str) -> Orbit { orbits.parse(elements_file(elements))[0] }

// A position along some range, which has both of its ends.
pub type Thousandths = Int where 0 <= it <= 1000

pub fn between(low: F64, high: F64, share: Thousandths) -> F64 {
  low + (high - low) * F64(share) / 1000.0
}

// Any orbit that the elements allow, for tests to generate.
pub data AnyOrbit {
  perigee: Thousandths,
  apogee: Thousandths,
  inclination: Thousandths,
  raan: Thousandths,
  arg_of_perigee: Thousandths,
  mean_anomaly: Thousandths,
}

// Distances go by ratios, so that low orbits are as common as far ones.
pub fn AnyOrbit.orbit(self) -> Orbit {
  (lowest, farthest) = (6378.14, 1_499_999.0)
  perigee = lowest * (farthest / lowest).pow(between(0.0, 1.0, @perigee))
  apogee = max(perigee, perigee * (farthest / perigee).pow(between(0.0, 1.0, @apogee)))
  shape = "{(apogee + perigee) / 2.0},{(apogee - perigee) / (apogee + perigee)}"
  angles = [@raan, @arg_of_perigee, @mean_anomaly].map(share => "{between(-360.0, 360.0, share)}")
  orbit_of("{shape},{between(0.0, 180.0, @inclination)},{angles.join(",")}")
}

// The lowest, the farthest and the longest orbits and some between, at perigee and at apogee.
pub fn extreme_orbits() -> List<AnyOrbit> {
  var all = List<AnyOrbit>()
  for (perigee, apogee) in [(0, 0), (0, 20), (0, 350), (0, 1000), (346, 0), (500, 500), (1000, 0)] {
    for inclination in [0, 352, 500, 1000] {
      for mean_anomaly in [500, 750] {
        all.push(AnyOrbit {
          perigee,
          apogee,
          inclination,
          raan: 0,
          arg_of_perigee: 100,
          mean_anomaly,
        })
      }
    }
  }

  all
}
