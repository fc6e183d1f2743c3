// Inputs that several modules' tests share.
import ./coverage { Outcome }
import ./orbits { Orbit }
import ./windows { Window }

pub fn windows_of(pairs: [(Int, Int)]) -> List<Window> {
  pairs.map(((start, end)) => Window { start, end })
}

pub fn known(pairs: [(Int, Int)]) -> Outcome { :known(windows_of(pairs)) }

pub const elements_header =
  "name,epoch,semi_major_axis_km,eccentricity,inclination,raan,arg_of_perigee,mean_anomaly\n"

// Noon UTC on 2000-01-01, when Greenwich was 280.46 degrees east of the equinox.
pub const noon = 946_728_000

// Returns a file with one satellite, which has these six elements at `noon`.
pub fn elements_file(elements: Str) -> Text {
  "{elements_header}one,2000-01-01T12:00:00Z,{elements}\n"
}

pub fn orbit_of(elements: Str) -> Orbit { orbits.parse(elements_file(elements))[0] }

// It's over the north pole at `noon`.
pub const one_satellite = elements_file("7000,0,90,0,0,90")

// Returns a file with four satellites, which have these epochs.
pub fn polar_orbits(epochs: [Str]) -> Text {
  var elements = copy elements_header
  for at, angles in ["0,0,0", "0,0,180", "90,0,90", "90,0,270"] {
    elements.add("polar,{epochs[at]},7178,0.001,98.6,{angles}\n")
  }

  elements
}

// The orbits and sites of examples/, and spans that start three hours after their epoch.
pub const fresh = "2027-01-07T00:00:00Z"
pub const four_satellites = polar_orbits([fresh, fresh, fresh, fresh])

pub const sites_header = "name,latitude,longitude,min_elevation\n"
pub const svalbard = "Svalbard,78.23,15.39,5"
const fairbanks = "Fairbanks,64.86,-147.85,10"
pub const arctic = "{sites_header}{svalbard}\n{fairbanks}\n"

pub const five_minutes = "--start 2027-01-07T03:00:00Z --end 2027-01-07T03:05:00Z"
pub const thirty_minutes = "--start 2027-01-07T03:00:00Z --end 2027-01-07T03:30:00Z"
pub const forty_minutes = "--start 2027-01-07T03:00:00Z --end 2027-01-07T03:40:00Z"

// Returns the two arctic sites, with more columns.
pub fn arctic_with(headings: Str, first: Str, second: Str) -> Text {
  "{sites_header.trim()},{headings}\n{svalbard},{first}\n{fairbanks},{second}\n"
}

// Returns the two arctic sites, with these cells for their own limits.
pub fn arctic_with_limits(first: Str, second: Str) -> Text {
  arctic_with("max_gap_s", first, second)
}

// Sites and a span for scripted calculators, whose windows are then from 0 to 60.
pub const three_sites = "{sites_header}a,90,0,10\nb,-33.9,-70.5,5\nc,0,0,0\n"
pub const first_minute = "--start 1970-01-01T00:00:00Z --end 1970-01-01T00:01:00Z"

// A position along some range, which has both of its ends.
pub type Thousandths = Int where 0 <= it <= 1000

pub fn between(low: F64, high: F64, share: Thousandths) -> F64 {
  low + (high - low) * F64(share) / 1000.0
}

// Any orbit that the elements allow, for tests to generate.
pub data AnyOrbit {
  perigee: Thousandths,
  apogee: Thousandths,
  inclination: Thousandths,
  raan: Thousandths,
  arg_of_perigee: Thousandths,
  mean_anomaly: Thousandths,
}

// Distances go by ratios, so that low orbits are as common as far ones.
pub fn AnyOrbit.orbit(self) -> Orbit {
  (lowest, farthest) = (6378.14, 1_499_999.0)
  perigee = lowest * (farthest / lowest).pow(between(0.0, 1.0, @perigee))
  apogee = max(perigee, perigee * (farthest / perigee).pow(between(0.0, 1.0, @apogee)))
  shape = "{(apogee + perigee) / 2.0},{(apogee - perigee) / (apogee + perigee)}"
  angles = [@raan, @arg_of_perigee, @mean_anomaly].map(share => "{between(-360.0, 360.0, share)}")
  orbit_of("{shape},{between(0.0, 180.0, @inclination)},{angles.join(",")}")
}

// The lowest, the farthest and the longest orbits and some between, at perigee and at apogee.
pub fn extreme_orbits() -> List<AnyOrbit> {
  var all = List<AnyOrbit>()
  for (perigee, apogee) in [(0, 0), (0, 20), (0, 350), (0, 1000), (346, 0), (500, 500), (1000, 0)] {
    for inclination in [0, 352, 500, 1000] {
      for mean_anomaly in [500, 750] {
        all.push(AnyOrbit {
          perigee,
          apogee,
          inclination,
          raan: 0,
          arg_of_perigee: 100,
          mean_anomaly,
        })
      }
    }
  }

  all
}
