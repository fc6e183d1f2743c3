// sweep visibility --site NAME --latitude DEGREES ...
import cli
import io
import ./orbits
import ./sites { Site }
import ./visibility
import ./windows { Second, Span }

// Finds the times when ground sites have no satellite in view.
type Command =
  | visibility(VisibilityOptions)  // print one site's windows, given elements on standard input

Command is cli.Cli

data VisibilityOptions {
  site: sites.Name,                // the site's name
  latitude: sites.Latitude,        // in degrees north
  longitude: sites.Longitude,      // in degrees east
  min_elevation: sites.Elevation,  // in degrees above the horizon
  start: Second,                   // the span's first second, counted from 1970
  end: Second,                     // the first second after the span
} where start < end, "--end has to be after --start"

const bad_input: u8 = 2
const output_lost: u8 = 3

fn print_windows(options: VisibilityOptions) -> u8 {
  VisibilityOptions { site: name, latitude, longitude, min_elevation, start, end } = options
  site = Site { name, latitude, longitude, min_elevation }
  satellites = orbits.parse(io.read_stdin().utf8_lossy()) catch e {
    return io.report(bad_input, "sweep: standard input: {e}")
  }

  io.with_stdout(add => {
    for orbit in satellites {
      for pass in visibility.passes(orbit, site, Span { start, end }) {
        add("{pass.start} {pass.end}\n")
      }
    }
  }) catch e {
    return io.report(output_lost, "sweep: the output is incomplete: {e}")
  }

  0
}

fn main() -> u8 {
  command = cli.read<Command>("sweep") catch e { return cli.report(e) }
  match command {
    :visibility(options) => print_windows(options)
  }
}
