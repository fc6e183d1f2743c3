// Reads the list of ground sites.
import csv
import error

// A name is printed in the report, where a line break could pass for another site's line.
pub type Name = Text
  where not it.is_blank(), "can't be blank",
    not it.char_list().any(char => char.is_unsafe_to_print()), "can't have control characters"

// These are in degrees. A longitude counts east, and may be written either side of 0 or up to 360.
pub type Latitude = F64 where -90.0 <= it <= 90.0, "must be from -90 to 90"
pub type Longitude = F64 where -180.0 <= it <= 360.0, "must be from -180 to 360"
pub type Elevation = F64 where -90.0 <= it <= 90.0, "must be from -90 to 90"

pub data Site { name: Name, latitude: Latitude, longitude: Longitude, min_elevation: Elevation }

Site is csv.Csv

pub data RepeatedName { name: Text }

RepeatedName is Shown {
  fn text(self) -> LogLine { "two sites are named {@name}" }
}

// Reads a CSV file that has at least one site, and no name twice.
pub fn parse(text: Str) -> List<Site> {
  claim if succeeds {
    result.size > 0 and every j in 0..result.size {
      every i in 0..j { result[i].name != result[j].name }
    }
  }

  sites = csv.decode<Site>(text, ',', csv.RecordOptions { trim_cells: true })
  error.check(not sites.is_empty(), "it has no sites")

  var names = Set<Text>()
  for site in sites {
    if not names.add(site.name) { fail RepeatedName { name: site.name } }
  }

  sites
}
