const header = "name,latitude,longitude,min_elevation\n"

test "columns are found by name, and others are ignored" {
  text = "min_elevation,name,note,longitude,latitude\r\n5,\"Tromsø, N\",x, 18.9 ,69.6\r\n"
  expect parse(text, :ignored)
    == [Site { name: "Tromsø, N", latitude: 69.6, longitude: 18.9, min_elevation: 5.0 }]
}

fn problem_with(text: Str, limits: LimitColumn = :ignored) -> Text {
  _ = parse(text, limits) catch e { return "{e}" }
  "none"
}

test "a list that can't be swept is refused" {
  expect problem_with(header) == "it has no sites"
  expect problem_with("{header}a,0,0,0\na,1,1,1\n") == "two sites are named a"
  expect problem_with("{header} ,0,0,0\n").contains("can't be blank")
  expect problem_with("{header}\"a\nb\",0,0,0\n").contains("control characters")
  expect problem_with("{header}a,90.1,0,0\n").contains("from -90 to 90")
  expect problem_with("{header}a,0,-181,0\n").contains("from -180 to 360")
  expect problem_with("{header}a,0,0,91\n").contains("from -90 to 90")
  expect problem_with("{header}a,nan,0,0\n").contains("latitude")
  expect problem_with("name,latitude,longitude\na,0,0\n").contains("min_elevation")
}

const limits_header = "name,latitude,longitude,min_elevation,max_gap_s\n"

fn limits_in(text: Str) -> List<Limit?> { parse(text, :read).map(site => site.own_limit) }

test "each site has its own limit or none, even after a blank row" {
  text = "{limits_header}a,0,0,0,0\n,,,,\nb,0,0,0, 600 \nc,0,0,0, \nd,0,0,0,7.0\n"
  expect limits_in(text) == [0, 600, none, 7]
  expect parse(text, :read).map(site => Site { ..site, own_limit: none }) == parse(text, :ignored)
  expect limits_in("{header}a,0,0,0\n") == [none]
}

test "a bad limit is refused, but only where limits are read" {
  text = "{limits_header}a,0,0,0,{each("-1", "1.5", "10m", "none", "9223372036854775808")}\n"
  expect problem_with(text, :read).starts_with("max_gap_s: must be")
  expect problem_with(text) == "none"
}

test "reading limits refuses the same lists in the same words" {
  text = each("", "name\n", header) + each("", "a,0,0,0\na,1,1,1\n", " ,0,0,0\n", "a,91,0,0\n")
  expect problem_with(text) != "none" and problem_with(text, :read) == problem_with(text)
}

// These have no letters. The last two are a no-break space and a zero-width one.
const fillers: [Str] = ["", "_", " ", "-", "(", "2", "\t", "\u{a0}", "\u{200b}"]

type Filler = Int where 0 <= it < 9

// How one letter of a heading is written, and what comes before it.
data Stroke { before: Filler, is_capital: Bool }

fn respelled(letters: Str, strokes: [Stroke]) -> Text {
  var heading = ""
  for at in 0..letters.size {
    stroke = strokes.get(at) else Stroke { before: 0, is_capital: false }
    letter = letters[at..at + 1]
    heading.add(fillers[stroke.before])
    heading.add(if stroke.is_capital { letter.upper_ascii() } else { copy letter })
  }

  heading
}

// Returns a file with one site, which has 600 in each of these further columns.
fn file_with(headings: [Str]) -> Text {
  "{header.trim()},{headings.join(",")}\na,0,0,0{",600".repeat(headings.size)}\n"
}

test "however a limit's heading is spelled, the limit is never dropped" (strokes: List<Stroke>) {
  heading = respelled(each("maxgap", "maxgaps", "max_gap_s", "maxgapseconds"), strokes)
  text = file_with(["note", heading])
  if heading.trim() == "max_gap_s" {
    expect limits_in(text) == [600]
  } else {
    expect parse(text, :read) fails _
    expect limits_in(file_with([heading, " max_gap_s\t"])) == [600]
  }

  expect problem_with(text) == "none"
}

test "any other heading is ignored" (strokes: List<Stroke>) {
  heading = respelled(each("", "maxga", "gapmax", "maximumgap", "amaxgap"), strokes)
  expect limits_in(file_with([heading, "é max_gap_s"])) == [none]
}

test "a misspelled heading is found wherever the header and the column are" {
  start = each("", "\u{feff}", "\n\r\n")
  expect problem_with("{start}\"max, gap\",{header}5,a,0,0,0\n", :read).contains("max, gap")
}
