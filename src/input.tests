import random
import server/scenarios { CommandResult, run_command, write_file }
import ./command { expect_run, refusal, street_homes, street_hosts, valid_homes, with_tool }
import ./towns

const home_header = "name,latitude,longitude,families\n"

const host_header = "name,latitude,longitude,capacity,pinned\n"

const minimum_header = "name,latitude,longitude,families,minimum\n"

const valid_hosts = """
  name,latitude,longitude,capacity,pinned
  Ash Church,42.401,-83.244,,
  Birch Pantry,42.358,-83.223,,
  Cedar School,42.379,-83.204,,
  """

const valid_options = "--stops 2 --max-trip 4.00 --van-load 300 --extra 0"

const stray_quote =
  "a cell has a line break and enough commas for a row, so look for a stray quote mark"

fn home_error(text: Str) -> Text {
  _ = neighborhoods(text) catch e { return "{e}" }
  "accepted"
}

fn host_error(text: Str) -> Text {
  _ = hosts(text, none) catch e { return "{e}" }
  "accepted"
}

// Rows and columns

test "a sheet may be as a spreadsheet saves it" {
  text = "\u{feff}Families, Name ,Notes,Longitude,LATITUDE\r\n 12 ,\"Delray, south\",call first,-83.11,42.3\r\n,,,,\r\n"
  at = Point { latitude: 42_300_000, longitude: -83_110_000 }
  expect neighborhoods(text) == [Neighborhood { name: "Delray, south", at, families: 12 }]
}

test "both sheets may be as a spreadsheet saves them" with scenarios {
  home_sheet = "\u{feff},,,,\r\n"
    + "Families, Name ,Notes,Longitude,LATITUDE\r\n"
    + " 140 ,Brightmoor,call first,-83.249,42.393\r\n"
    + ",,,,\r\n"
    + "160,\"Warrendale, south\",,-83.229,42.348\r\n"
    + "60,Grandmont,,-83.211,42.39\r\n"

  host_sheet = "Pinned,Capacity,Name,Latitude,Longitude,Phone\r\n"
    + "FALSE,120,Ash Church,42.401,-83.244,\r\n"
    + "TRUE,500,Birch Pantry,42.358,-83.223,ask\r\n"
    + "\r\n"
    + "n,100,Cedar School,42.379,-83.204,"

  stdout = """
    Plan for 2 stops (trips are in miles, one way)
      Families served     320
      Families unserved    40
      Average trip       1.16
      Longest trip       2.83
      Trip limit         4.00

    Stops
      Host          Families  Capacity  Average  Longest  Pinned
      Ash Church         120       120     0.81     0.81  no
      Birch Pantry       200       200     1.37     2.83  yes

    Assignments
      Neighborhood       Families  Trip  Stop
      Brightmoor              120  0.81  Ash Church
      Warrendale, south       160  1.00  Birch Pantry
      Grandmont                40  2.83  Birch Pantry

    Unserved
      Neighborhood  Families  Why
      Brightmoor          20  the stops within the limit are full
      Grandmont           20  the stops within the limit are full

    """
  expect_run(
    home_sheet,
    host_sheet,
    "--stops 2 --max-trip 4.00 --van-load 200 --extra 0",
    CommandResult { stdout },
  )
}

const blank_rows: List<Text> = ["", "  ", ",", ",,,", " ,\t,\u{a0},\"\",,,"]

test "a blank row is ignored wherever it is, and however many cells it has" {
  var lines = (home_header + "A,1,2,3\nB,4,5,6").lines().map(line => "{line}")
  expected = neighborhoods(lines.join("\n"))
  lines.insert(each(0..=3), each(blank_rows))
  expect neighborhoods(lines.join(each("\n", "\r\n"))) == expected
}

test "blank rows count toward a mistake's line" {
  expect home_error(",,\n \nname,latitude") == `line 3: there's no "longitude" column`
  expect home_error(",,\n" + home_header) == "line 2: there are no rows below the header"
  expect home_error(",,\n" + home_header + " \n,0,0,1") == "line 4: the name is blank"
}

test "other columns may share a heading" {
  others = each("note,Note", "note,note", ",", " , ")
  expect neighborhoods("{others},{home_header}x,y,A,1,2,3")
    == neighborhoods(home_header + "A,1,2,3")
}

test "a column that's used can't be there twice" {
  expect host_error("Pinned,{host_header}yes,A,0,0,1,no")
    == `line 1: there's more than one "pinned" column`
  expect home_error("name,{home_header}A,B,0,0,1") == `line 1: there's more than one "name" column`
}

test "hosts are read back from a sheet with its columns in any order" (
  written: List<Host>,
  seed: u64,
) {
  var rng = random.new(seed), order: List<Size> = [0, 1, 2, 3, 4, 5, 5]
  rng.shuffle(edit order)
  var listed = written + [Host { name: "", at: towns.point(0), capacity: 0, is_pinned: true }]
  var rows: List<List<Text>> = [["Name", "LATITUDE", " longitude", "capacity", "Pinned ", "note"]]
  for position in 0..listed.size {
    edit host = listed[position]
    note = replace(edit host.name, "St. Anne's, \"hall\" {position}")
    if rng.below(3) == 0 { rows.push(List.filled(6, " ")) }
    rows.push([
      host.name,
      (F64(host.at.latitude) / 1e6).to_fixed(6),
      (F64(host.at.longitude) / 1e6).to_fixed(6),
      "{host.capacity}",
      "{host.is_pinned}",
      note,
    ])
  }

  var sheet = csv.Writer.for_programs(',')
  for row in rows { sheet.write_row(order.map(column => row[column])) }

  // There are seven headings, so a note with a line break and six commas could hide a row.
  notes = written.map(host => host.name)
  if notes.any(note => (note.has('\n') or note.has('\r')) and note.count(",") >= 6) {
    expect host_error(sheet.take_text()).ends_with("look for a stray quote mark")
  } else {
    expect hosts(sheet.take_text(), none) == listed
  }
}

// Mistakes

test "a bad file is named" with scenarios {
  with_tool(() => {
    expect run_command("homes lost --stops 1 --max-trip 4")
      == refusal("lost: no such file or folder")
    expect run_command("hosts homes --stops 1 --max-trip 4")
      == refusal(`hosts: line 1: there's no "families" column`)
  })
}

test "a count has to be a whole number in range" {
  value = each("", "-1", "2.5", "many", "4294967296")
  expect home_error(home_header + "A,0,0," + value)
    == "line 2: families should be a whole number from 0 to 4294967295, but is \"{value}\""
}

test "other mistakes are reported with their lines" {
  expect home_error(each("", " \n,,\n")) == "line 1: the file is blank"
  expect home_error(home_header) == "line 1: there are no rows below the header"
  expect home_error(home_header + each(" ", "\u{200b}") + ",0,0,1") == "line 2: the name is blank"
  expect home_error(home_header + "Delray,0,0,1\n\ndelray ,1,1,1")
    == `line 4: "delray" is already on line 2`
  expect home_error(home_header + "A,90.1,0,1")
    == `line 2: latitude should be degrees from -90 to 90, but is "90.1"`
  expect home_error(home_header + "A,0,83W,1")
    == `line 2: longitude should be degrees from -180 to 180, but is "83W"`
  expect neighborhoods(home_header + each("A,0,0,1,200", "A,0,0")) fails Mistake { line: 2, .. }
  expect home_error("\"" + home_header) == "line 1: a quote isn't closed"
}

test "a neighborhood that's repeated in capitals is refused" with scenarios {
  home_sheet = """
    name,latitude,longitude,families
    Brightmoor,42.393,-83.249,140
    Warrendale,42.348,-83.229,160
    Grandmont,42.39,-83.211,60
    BRIGHTMOOR,42.39,-83.25,20
    """

  host_sheet = """
    name,latitude,longitude,capacity,pinned
    Ash Church,42.401,-83.244,,
    Birch Pantry,42.358,-83.223,,
    """

  expect_run(
    home_sheet,
    host_sheet,
    "--stops 1 --max-trip 4.00 --van-load 300 --extra 2",
    refusal(`homes: line 5: "BRIGHTMOOR" is already on line 2`),
  )
}

test "a damaged sheet is read or refused, without a panic" (position: u16, inserted: Text) {
  var text = host_header + "\"A, B\",42.3,-83.1,50,yes\nC,42.4,-83,7,\n"
  text.insert(Int(position) % text.size, inserted)
  outcome = host_error(text)
  expect outcome == "accepted" or outcome.starts_with("line ")
}

// Capacities and pins

test "the van's load limits a capacity, and fills in a blank one" {
  text = host_header + "A,0,0,50,\nB,0,0,500,\nC,0,0,,\nD,0,0,0,\n"
  expect hosts(text, 100).map(host => host.capacity) == [50, 100, 100, 0]
  expect host_error(text) == "line 4: the capacity is blank, so fill it in or give --van-load"
}

test "a blank capacity needs --van-load" with scenarios {
  with_tool(() => {
    command = "homes hosts --stops 1 --max-trip 4"
    filled_in = run_command(command)
    write_file("hosts", street_hosts.replace("50", ""))
    expect run_command("{command} --van-load 50") == filled_in
    expect run_command(command)
      == refusal("hosts: line 2: the capacity is blank, so fill it in or give --van-load")
  })
}

test "the first blank capacity is the one that's refused" with scenarios {
  host_sheet = """
    name,latitude,longitude,capacity,pinned
    Ash Church,42.401,-83.244,200,
    Birch Pantry,42.358,-83.223,,
    Cedar School,42.433,-83.005,,
    """

  expect_run(
    valid_homes,
    host_sheet,
    "--stops 1 --max-trip 4.00 --extra 2",
    refusal("hosts: line 3: the capacity is blank, so fill it in or give --van-load"),
  )
}

test "a pin is read in its usual spellings" {
  expect hosts(host_header + "A,0,0,1," + each("yes", " Y ", "TRUE", "1"), none)[0].is_pinned
  expect not hosts(host_header + "A,0,0,1," + each("", "No", "n", "FALSE", "0"), none)[0].is_pinned
}

test "a pin is never dropped over a typo" {
  expect host_error(host_header + "A,0,0,1,yse")
    == `line 2: pinned should be yes, no or blank, but is "yse"`
  expect host_error("name,latitude,longitude,capacity,pined\nA,0,0,1,yes")
    == `line 1: there's no "pinned" column`
}

// Minimums

test "a minimum is the larger of the cell and the share, which is rounded up" {
  text = minimum_header + "A,0,0,101,\nB,0,0,100,26\nC,0,0,100,24\nD,0,0,0,0\nE,0,0,1, \nF,0,0,7,7"
  expect neighborhoods(text).map(home => home.minimum) == [0, 26, 24, 0, 0, 7]
  expect neighborhoods(text, 25).map(home => home.minimum) == [26, 26, 25, 0, 1, 7]
  expect neighborhoods(home_header + "A,0,0,4294967295", 100)[0].minimum == 4_294_967_295
}

test "a minimum has to be a whole number no greater than its row's families" {
  value = each("-1", "2.5", "half", "10%", "97", "4294967296")
  expect home_error(minimum_header + "A,0,0,200,97\nB,0,0,96," + value)
    == "line 3: minimum should be blank or a whole number from 0 to 96 (its families), but is \"{value}\""
}

test "a minimum above its row's families is refused, with its line and column" with scenarios {
  home_sheet = """
    name,latitude,longitude,families,minimum
    Brightmoor,42.398,-83.111,128,128
    Warrendale,42.417,-83.102,96,97
    Grandmont,42.417,-83.12,107,
    Bagley,42.375,-83.131,85,
    """

  with_tool(() => {
    write_file("homes", home_sheet)
    expect run_command("homes hosts --stops 1 --max-trip 6.00 --van-load 200 --extra 0") == refusal(
      `homes: line 3: minimum should be blank or a whole number from 0 to 96 (its families), but is "97"`
    )
  })
}

test "the column of minimums is read like the others, and only for neighborhoods" {
  expect neighborhoods(" MINI\u{200b}MUM ,{home_header} 2\u{200f},A,0,0,3")[0].minimum == 2
  expect home_error("Minimum,{minimum_header}1,A,0,0,3,2")
    == `line 1: there's more than one "minimum" column`
  expect host_error("minimum,minimum,{host_header}x,y,A,0,0,1,") == "accepted"
}

test "a misspelled heading for the minimums is refused" with scenarios {
  home_sheet = """
    name,latitude,longitude,families,minimums
    Brightmoor,42.393,-83.249,140,
    Warrendale,42.348,-83.229,160,
    Grandmont,42.39,-83.211,60,40
    """

  expect_run(
    home_sheet,
    valid_hosts,
    valid_options,
    refusal(
      `homes: line 1: "minimums" may be a misspelling, so rename it or add a "minimum" column`
    ),
  )
}

test "a promise is kept or refused, whatever follows \"min\" in its heading" (ending: Text) {
  start = each("min", "MIN", " Min", "\u{feff}m\u{200b}in")
  var sheet = csv.Writer.for_programs(',')
  var headings: List<Text> = ["name", "latitude", "longitude", "families"]
  var cells: List<Text> = ["A", "0", "0", "9"]
  position = each(0..=4)
  headings.insert(position, start + each("", "imum", "imun", "imum families") + " " + ending)
  cells.insert(position, "4")
  sheet.write_row(headings)
  sheet.write_row(cells)

  found = neighborhoods(sheet.take_text()) catch _ { return }
  expect found[0].minimum == 4
}

test "a heading that starts with \"min\" is quoted as it's spelled" {
  expect home_error("\n Min\u{200b}  Families ,minors,{home_header}2,5,A,0,0,3")
    == `line 2: "Min Families" may be a misspelling, so rename it or add a "minimum" column`
}

test "other headings are ignored beside a column of minimums, and in the hosts' sheet" {
  expect neighborhoods("minors,{minimum_header}5,A,0,0,3,")[0].minimum == 0
  expect home_error("admin,mi,{home_header}x,y,A,0,0,3") == "accepted"
  expect host_error("minister,{host_header}x,A,0,0,1,") == "accepted"
}

// Stray quote marks

test "ditto marks that would swallow a neighborhood are refused" with scenarios {
  home_sheet = """
    name,latitude,longitude,families,notes
    Brightmoor,42.393,-83.249,140,call first
    Warrendale,42.348,-83.229,160,"
    Grandmont,42.39,-83.211,60,"
    """

  expect_run(home_sheet, valid_hosts, valid_options, refusal("homes: line 3: {stray_quote}"))
}

test "ditto marks that would move a host and drop its pin are refused" with scenarios {
  host_sheet = """
    name,notes,latitude,longitude,capacity,pinned
    Ash Church,side door,42.401,-83.244,,
    Birch Pantry,",42.358,-83.223,,yes
    Cedar School,",42.379,-83.204,,
    """

  expect_run(valid_homes, host_sheet, valid_options, refusal("hosts: line 3: {stray_quote}"))
}

// Returns how many places are read, or none if the sheet is refused.
fn count_places(is_of_hosts: Bool, text: Str) -> Int? {
  (if is_of_hosts { hosts(text, 9).size } else { neighborhoods(text).size }) catch _ { none }
}

test "no row is lost, wherever two stray quote marks are" {
  is_of_hosts = each(false, true)
  sheet = """
    note,name,latitude,longitude,families,capacity,pinned,note
    x,A,1,2,3,4,yes,x
    x,B,5,6,7,8,no,x
    x,C,9,8,7,6,yes,x
    """

  var rows = sheet.lines().map(line => line.split(',').map(value => "{value}"))
  (upper, left, right) = (each(0..3), each(0..8), each(0..8))
  lower = each(upper + 1..4)
  if each(false, true) { rows[upper][left].clear() }
  if each(false, true) { rows[lower][right].clear() }
  rows[upper][left].insert(0, "\"")
  rows[lower][right].add("\"")

  text = rows.map(row => row.join(",")).join(each("\n", "\r\n"))
  expect count_places(is_of_hosts, text) is none | some(3)
}

test "a cell is refused just when it has a line break and enough commas for a row" {
  (commas, gap) = (each(0..=6), each(" ", "\n", "\r\n", "\r"))
  note = "\"{gap}{",".repeat(commas)}\""
  is_refused = gap != " " and commas >= 4

  // The row above it takes two lines.
  expect home_error("note,{home_header}\"x\ny\",A,0,0,1\n{note},B,0,0,1")
    == if is_refused { "line 4: {stray_quote}" } else { "accepted" }
  expect home_error("\n{note},{home_header}x,A,0,0,1")
    == if is_refused { "line 2: {stray_quote}" } else { "accepted" }
}

test "a stray quote mark is named, though it also leaves a row with the wrong number of cells" {
  expect host_error(host_header + "\"A,0,0,1,\nB,0,0,1,\"").ends_with("stray quote mark")
}

// Invisible characters and spacing

test "a host that's pasted in again with an invisible character is a repeat" {
  again = each("St Anne\u{200b}", "\u{feff}St Anne", "St\u{a0}Anne")
  expect host_error(host_header + "St Anne,0,0,30,\n{again},0,0,30,")
    == "line 3: \"{again}\" is already on line 2"
}

test "a name of only a direction mark is blank" {
  expect host_error(host_header + "\u{200e},0,0,30,") == "line 2: the name is blank"
}

test "an invisible character can't hide a second column of pins" {
  expect host_error("pinned\u{200b},{host_header}yes,A,0,0,1,")
    == `line 1: there's more than one "pinned" column`
}

// Returns the hosts without their names, or the line that's refused.
fn reading(rows: [List<Text>]) -> Text {
  found = hosts(rows.map(row => row.join(",")).join("\n"), 99) catch e { return "line {e.line}" }
  "{found.map(host => (host.at, host.capacity, host.is_pinned))}"
}

test "a sheet is read the same with an invisible character anywhere in any cell" {
  last = each("Hall,42.4,-83,,", "st anne,0,0,1,", ",0,0,1,", ",,,,")
  var rows = (host_header + "St Anne,42.3,-83.1,50,yes\n" + last).lines()
    .map(line => line.split(',').map(value => "{value}"))
  expected = reading(rows)

  edit value = rows[each(0..3)][each(0..5)]
  value.insert(each(0..=value.size), each("\u{ad}", "\u{200b}", "\u{200f}", "\u{202c}", "\u{feff}"))
  expect reading(rows) == expected
}

test "a name keeps the joiners that its script needs" {
  name = "\u{62e}\u{627}\u{646}\u{647}\u{200c}\u{647}\u{627}"
  expect hosts(host_header + "{name},0,0,1,", none)[0].name == name
}

test "a name as it's read is still the same name, so --skip takes it" (words: List<Text>) {
  written = "A" + words.join(each("", " ", "\r\n")).replace(",", "")
  var sheet = csv.Writer.for_programs(',')
  sheet.write_row([written, "0", "0", "1", ""])
  name = hosts(host_header + sheet.take_text(), none)[0].name
  expect as_key(name) == as_key(written)
  expect not ["\n", "\r", "\t", "  "].any(gap => name.contains(gap))
}

test "a name with a line break or a tab is printed with one space" with scenarios {
  home_sheet = """
    name,latitude,longitude,families,minimum,minors,notes
    Brightmoor,42.393,-83.249,140,,210,"call Ann, Bo, Cy\nor Di, on Mon, Tue, Wed"
    Warrendale,42.348,-83.229,160,,250,"sizes 1, 2, 3, 4, 5, 6, 7"
    "Grandmont\nRosedale",42.39,-83.211,60,,90,
    """

  host_sheet = """
    name,latitude,longitude,capacity,pinned
    Ash\tChurch,42.401,-83.244,,
    "Birch \r\nPantry",42.358,-83.223,,
    "Cedar\nSchool",42.379,-83.204,,
    """

  stdout = """
    Plan for 1 stop (trips are in miles, one way)
      Families served     300
      Families unserved    60
      Average trip       2.10
      Longest trip       3.75
      Trip limit         4.00

    Stops
      Host          Families  Capacity  Average  Longest  Pinned
      Birch Pantry       300       300     2.10     3.75  no

    Skipped hosts
      Cedar School

    Assignments
      Neighborhood        Families  Trip  Stop
      Brightmoor                80  3.75  Birch Pantry
      Warrendale               160  1.00  Birch Pantry
      Grandmont Rosedale        60  2.83  Birch Pantry

    Unserved
      Neighborhood  Families  Why
      Brightmoor          60  the stops within the limit are full

    Gain from each extra stop
      Stops  Served  Unserved  Average  Longest  Total miles
          1     300        60     2.10     3.75       629.80
          2     360         0     1.17     2.45       420.40

      Stop 2 serves 60 more families, and saves 209.40 miles of travel.
        Open Ash Church
      No host is left for another stop.

    """
  expect_run(
    home_sheet,
    host_sheet,
    "--stops 1 --max-trip 4.00 --van-load 300 --skip 'Cedar School' --extra 1",
    CommandResult { stdout },
  )
}

// Every section of this report has a name with the gap in it.
fn report_with_gap(gap: Str) -> Text {
  write_file(
    "homes",
    street_homes
      .replace("South", "\"South{gap}End\"")
      .replace("North", "\"{gap}Far{gap}North{gap}\""),
  )

  var host_sheet = street_hosts + "\nHall,42.3,-83.1,50,"
  for name in ["Church", "Library", "School", "Hall"] {
    host_sheet = host_sheet.replace(name, "\"Elm{gap}{name}\"")
  }

  write_file("hosts", host_sheet)
  run_command(
    "homes hosts --stops 1 --max-trip 4 --van-load 45 --min-share 90 --skip 'Elm Hall'"
  ).stdout
}

test "the whole report is the same with any run of spaces, tabs and line breaks in the names"
    with scenarios {
  gap = each(" ", "\t", "\n", "\r", "\u{a0}", "\u{2028}")
    + each("", " ", "\t", "\n", "\r\n", "\u{200f} ")
  with_tool(() => {
    plain = report_with_gap(" ")
    expect ["Skipped", "Unserved\n", "Short of", "Open Elm", "Close Elm"].all(
      part => plain.contains(part)
    )
    expect report_with_gap(gap) == plain
  })
}
