const home_header = "name,latitude,longitude,families\n"
const host_header = "name,latitude,longitude,capacity,pinned\n"

fn home_error(text: Str) -> Text {
  _ = neighborhoods(text) catch e { return "{e}" }
  "accepted"
}

fn host_error(text: Str) -> Text {
  _ = hosts(text, none) catch e { return "{e}" }
  "accepted"
}

test "a sheet may be as a spreadsheet saves it" {
  text = "\u{feff}Families, Name ,Notes,Longitude,LATITUDE\r\n 12 ,\"Delray, south\",call first,-83.11,42.3\r\n,,,,\r\n"
  at = Point { latitude: 42_300_000, longitude: -83_110_000 }
  expect neighborhoods(text) == [Neighborhood { name: "Delray, south", at, families: 12 }]
}

test "the van's load limits a capacity, and fills in a blank one" {
  text = host_header + "A,0,0,50,\nB,0,0,500,\nC,0,0,,\nD,0,0,0,\n"
  expect hosts(text, 100).map(host => host.capacity) == [50, 100, 100, 0]
  expect host_error(text) == "line 4: the capacity is blank, so fill it in or give --van-load"
}

test "a pin is read in its usual spellings" {
  expect hosts(host_header + "A,0,0,1," + each("yes", " Y ", "TRUE", "1"), none)[0].is_pinned
  expect not hosts(host_header + "A,0,0,1," + each("", "No", "n", "FALSE", "0"), none)[0].is_pinned
}

test "a pin is never dropped over a typo" {
  expect host_error(host_header + "A,0,0,1,yse")
    == `line 2: pinned should be yes, no or blank, but is "yse"`
  expect host_error("name,latitude,longitude,capacity,pined\nA,0,0,1,yes")
    == `line 1: there's no "pinned" column`
}

test "a count has to be a whole number in range" {
  value = each("", "-1", "2.5", "many", "4294967296")
  expect home_error(home_header + "A,0,0," + value)
    == "line 2: families should be a whole number from 0 to 4294967295, but is \"{value}\""
}

test "other mistakes are reported with their lines" {
  expect home_error("") == `line 1: there's no "name" column`
  expect home_error(home_header) == "line 1: there are no rows below the header"
  expect home_error(home_header + " ,0,0,1") == "line 2: the name is blank"
  expect home_error(home_header + "Delray,0,0,1\n\ndelray ,1,1,1")
    == `line 4: "delray" is already on line 2`
  expect home_error(home_header + "A,90.1,0,1")
    == `line 2: latitude should be degrees from -90 to 90, but is "90.1"`
  expect home_error(home_header + "A,0,83W,1")
    == `line 2: longitude should be degrees from -180 to 180, but is "83W"`
  expect neighborhoods(home_header + "A,0,0,1,200") fails Mistake { line: 2, .. }
  expect home_error("\"" + home_header) == "line 1: a quote isn't closed"
}

test "a damaged sheet is read or refused, without a panic" (position: u16, inserted: Text) {
  var text = host_header + "\"A, B\",42.3,-83.1,50,yes\nC,42.4,-83,7,\n"
  text.insert(Int(position) % text.size, inserted)
  outcome = host_error(text)
  expect outcome == "accepted" or outcome.starts_with("line ")
}
