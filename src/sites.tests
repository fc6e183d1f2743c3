const header = "name,latitude,longitude,min_elevation\n"

test "columns are found by name, and others are ignored" {
  expect parse("min_elevation,name,note,longitude,latitude\r\n5,\"Tromsø, N\",x, 18.9 ,69.6\r\n")
    == [Site { name: "Tromsø, N", latitude: 69.6, longitude: 18.9, min_elevation: 5.0 }]
}

fn problem_with(text: Str) -> Text {
  _ = parse(text) catch e { return "{e}" }
  "none"
}

test "a list that can't be swept is refused" {
  expect problem_with(header) == "it has no sites"
  expect problem_with("{header}a,0,0,0\na,1,1,1\n") == "two sites are named a"
  expect problem_with("{header} ,0,0,0\n").contains("can't be blank")
  expect problem_with("{header}\"a\nb\",0,0,0\n").contains("control characters")
  expect problem_with("{header}a,90.1,0,0\n").contains("from -90 to 90")
  expect problem_with("{header}a,0,-181,0\n").contains("from -180 to 360")
  expect problem_with("{header}a,0,0,91\n").contains("from -90 to 90")
  expect problem_with("{header}a,nan,0,0\n").contains("latitude")
  expect problem_with("name,latitude,longitude\na,0,0\n").contains("min_elevation")
}
