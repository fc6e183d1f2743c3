// Reads the list of ground sites.
import csv
import error
import format
import unicode
import ./verdicts { Limit }

// A name is printed in the report, where a line break could pass for another site's line.
pub type Name = Text
  where not it.is_blank(), "can't be blank",
    not it.char_list().any(char => char.is_unsafe_to_print()), "can't have control characters"

// These are in degrees. A longitude counts east, and may be written either side of 0 or up to 360.
pub type Latitude = F64 where -90.0 <= it <= 90.0, "must be from -90 to 90"
pub type Longitude = F64 where -180.0 <= it <= 360.0, "must be from -180 to 360"
pub type Elevation = F64 where -90.0 <= it <= 90.0, "must be from -90 to 90"

pub data Site {
  name: Name,
  latitude: Latitude,
  longitude: Longitude,
  min_elevation: Elevation,
  own_limit: Limit? = none,  // its max_gap_s, if it has one and that column was read
}

Site is csv.Csv { skip own_limit }

// A limit is read along with its site. Read by itself, a blank row would pass for a blank limit,
// and the later limits would go to the wrong sites.
data Row { site: format.Flat<Site>, max_gap_s: Limit? }

Row is csv.Csv

// What to do with the column max_gap_s. To ignore it is to take any cells, and any heading like it.
pub type LimitColumn = ignored | read

pub data RepeatedName { name: Text }

RepeatedName is Shown {
  fn text(self) -> LogLine { "two sites are named {@name}" }
}

pub spec fn is_valid_list(sites: [Site]) -> Bool {
  sites.size > 0 and every j in 0..sites.size {
    every i in 0..j { sites[i].name != sites[j].name }
  }
}

// Reads a CSV file that has at least one site, and no name twice.
pub fn parse(text: Str, limits: LimitColumn) -> List<Site> {
  claim if succeeds { is_valid_list(result) }

  options = csv.RecordOptions { trim_cells: true, allow_missing: ["max_gap_s"] }
  sites = match limits {
    :ignored => csv.decode<Site>(text, ',', options)
    :read => {
      check_headings(text)
      csv.decode<Row>(text, ',', options)
        .map(row => Site { ..row.site.value, own_limit: row.max_gap_s })
    }
  }

  check_list(sites)
  sites
}

pub data MisspelledHeading { heading: Text }

MisspelledHeading is Shown {
  fn text(self) -> LogLine {
    "the heading {@heading} has to be max_gap_s, with limits in seconds"
  }
}

// What `trim_cells` removes from around a heading.
const padding = ascii_set(" \t")

// The limits' column is optional, so one with a misspelled heading would be ignored like any other.
fn check_headings(text: Str) {
  var header = csv.reader(text, ',')
  if not header.next() { return }
  if header.row.any(heading => heading.trim_chars(padding) == "max_gap_s") { return }
  for heading in header.row {
    if letters_of(heading).lower_ascii().starts_with("maxgap") {
      fail MisspelledHeading { heading }
    }
  }
}

fn letters_of(heading: Str) -> Text {
  unicode.split_where(heading, char => not unicode.is_letter(char)).join("")
}

fn check_list(sites: [Site]) {
  claim if succeeds { is_valid_list(sites) }

  error.check(not sites.is_empty(), "it has no sites")

  var names = Set<Text>()
  for site in sites {
    if not names.add(site.name) { fail RepeatedName { name: site.name } }
  }
}
