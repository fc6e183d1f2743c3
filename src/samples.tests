// Inputs that several modules' tests share.
import ./orbits { Orbit }

pub const elements_header =
  "name,epoch,semi_major_axis_km,eccentricity,inclination,raan,arg_of_perigee,mean_anomaly\n"

// Noon UTC on 2000-01-01, when Greenwich was 280.46 degrees east of the equinox.
pub const noon = 946_728_000

// Returns a file with one satellite, which has these six elements at `noon`.
pub fn elements_file(elements: Str) -> Text {
  "{elements_header}one,2000-01-01T12:00:00Z,{elements}\n"
}

pub fn orbit_of(elements: Str) -> Orbit { orbits.parse(elements_file(elements))[0] }
