// Reads the staff's two spreadsheets, which are CSV with a header row.
import csv
import unicode
import ./city { Families, Host, Neighborhood }
import ./geo { Point }
import ./spelling { as_key, as_name, as_value }

pub type Percent = Int where 0 <= it <= 100, "has to be from 0 to 100"

pub data Mistake { line: Size, message: Text }

pub Mistake is Shown {
  fn text(self) -> Text { "line {@line}: {@message}" }
}

// `headings` are as they're written, and `columns` has their keys.
data Header { line: Size, headings: List<Text>, columns: List<Text> }

data Row { line: Size, header: read Header, cells: [Text] }

// A neighborhood's minimum is the larger of its own and this share of its families.
pub fn neighborhoods(text: Str, min_share: Percent = 0) -> List<Neighborhood> {
  claim if succeeds {
    every home in result { 100 * home.minimum >= min_share * home.families }
  }

  read_places(text, check_neighborhood_header, (row, name, at) => {
    families = count(row, "families")
    minimum = minimum_of(families, own_minimum(row, families), min_share)
    Neighborhood { name, at, families, minimum }
  })
}

fn check_neighborhood_header(header: Header) {
  header.require_columns(["families"])

  // The column of minimums is optional, so a misspelled heading would drop its promises.
  if header.has("minimum") {
    header.refuse_repeat("minimum")
  } else if header.columns.find_where(column => column.starts_with("min")) is some(position) {
    fail mistake(
      header.line,
      "\"{as_value(header.headings[position])}\" may be a misspelling, "
        + "so rename it or add a \"minimum\" column",
    )
  }
}

fn minimum_of(families: Families, own: Families, share: Percent) -> Families {
  // It keeps both promises, and one family fewer wouldn't.
  claim result >= own and 100 * result >= share * families
  claim result == own or 100 * (result - 1) < share * families

  max(own, (share * families).ceil_div(100))
}

// A host's capacity is the smaller of its own and the van's load, and at least one has to be given.
pub fn hosts(text: Str, van_load: Families?) -> List<Host> {
  claim if succeeds and van_load is some(load) {
    every host in result { host.capacity <= load }
  }

  // Both columns are required even if they're blank, or a misspelled heading would unpin a stop.
  read_places(
    text,
    header => header.require_columns(["capacity", "pinned"]),
    (row, name, at) => {
      Host { name, at, capacity: capacity(row, van_load), is_pinned: is_pinned(row) }
    },
  )
}

// Reads the name and coordinates of each row, and leaves its other columns to `check_header` and
// `make`.
fn read_places<T: Owned>(
  text: Str,
  check_header: fn(Header) fails Mistake,
  make: fn(Row, Str, Point) -> T fails Mistake,
) -> List<T> {
  // `csv.named_reader` would refuse blank rows and repeated headings, which are to be ignored.
  var reader = csv.reader(text, ',')
  if not next_filled_row(edit reader) { fail Mistake { line: 1, message: "the file is blank" } }
  columns = reader.row.map(heading => as_key(heading))
  header = Header { line: reader.line, headings: reader.row, columns }
  refuse_swallowed_rows(header.line, header.headings, header.headings.size)
  header.require_columns(["name", "latitude", "longitude"])
  check_header(header)

  var places = List<T>(), lines_by_name = Map<Text, Size>()
  while next_filled_row(edit reader) {
    row = Row { line: reader.line, header, cells: reader.row }
    refuse_swallowed_rows(row.line, row.cells, header.headings.size)
    if row.cells.size != header.headings.size {
      fail malformed(csv.ParseError { line: row.line, kind: :wrong_cell_count })
    }

    name = row.cells[header.position("name")]
    key = as_key(name)
    if key.is_empty() { fail mistake(row.line, "the name is blank") }
    if lines_by_name.get(key) is some(line) {
      fail mistake(row.line, "\"{unicode.trim(name)}\" is already on line {line}")
    }

    lines_by_name[key] = row.line
    places.push(make(row, as_name(name), point(row)))
  }

  if places.is_empty() {
    fail mistake(header.line, "there are no rows below the header")
  }

  places
}

// Moves to the next row that has anything in it. Returns false if there's none.
fn next_filled_row(edit reader: csv.Reader) -> Bool {
  while (reader.next() catch e { fail malformed(e) }) {
    if not reader.row.all(value => as_value(value).is_empty()) { return true }
  }

  false
}

// Two stray quote marks, such as ditto marks, make one cell of all that's between them. If they're
// in the same column, the row still has a cell for each heading.
fn refuse_swallowed_rows(line: Size, cells: [Text], heading_count: Size) {
  for value in cells {
    if (value.has('\n') or value.has('\r')) and value.count(",") >= heading_count - 1 {
      fail mistake(
        line,
        "a cell has a line break and enough commas for a row, so look for a stray quote mark",
      )
    }
  }
}

fn Header.require_columns(self, required: [Str]) {
  for column in required {
    if not @has(column) { fail mistake(@line, "there's no \"{column}\" column") }
    @refuse_repeat(column)
  }
}

// Only the first would be read, so whatever the second says would be lost.
fn Header.refuse_repeat(self, column: Str) {
  if @columns.count(other => other == column) > 1 {
    fail mistake(@line, "there's more than one \"{column}\" column")
  }
}

fn Header.has(self, column: Str) -> Bool { @columns.any(other => other == column) }

fn Header.position(self, column: Str) -> Size {
  @columns.find_where(other => other == column) else panic("the header was checked for this column")
}

fn point(row: Row) -> Point {
  latitude = geo.parse_latitude(cell(row, "latitude"))
    else fail bad_cell(row, "latitude", "degrees from -90 to 90")
  longitude = geo.parse_longitude(cell(row, "longitude"))
    else fail bad_cell(row, "longitude", "degrees from -180 to 180")
  Point { latitude, longitude }
}

fn count(row: Row, column: Str) -> Families {
  if cell(row, column).to_int() is some(number) and Families.of(number) is some(families) {
    return families
  }

  fail bad_cell(row, column, "a whole number from 0 to {u32.max_value()}")
}

fn own_minimum(row: Row, families: Families) -> Families {
  if not row.header.has("minimum") or cell(row, "minimum").is_empty() { return 0 }
  if cell(row, "minimum").to_int() is some(number) and 0 <= number <= families { return number }
  fail bad_cell(row, "minimum", "blank or a whole number from 0 to {families} (its families)")
}

fn capacity(row: Row, van_load: Families?) -> Families {
  // No stop is promised more than the van can bring.
  claim if succeeds and van_load is some(load) { result <= load }

  if cell(row, "capacity").is_empty() {
    return van_load
      else fail mistake(row.line, "the capacity is blank, so fill it in or give --van-load")
  }

  own = count(row, "capacity")
  if van_load is some(load) { min(own, load) } else { own }
}

fn is_pinned(row: Row) -> Bool {
  match cell(row, "pinned").lower_ascii() {
    "yes" | "y" | "true" | "1" => true
    "no" | "n" | "false" | "0" | "" => false
    else => fail bad_cell(row, "pinned", "yes, no or blank")
  }
}

// Every cell but the name is read as a value.
fn cell(row: Row, column: Str) -> Text { as_value(row.cells[row.header.position(column)]) }

fn bad_cell(row: Row, column: Str, expected: Str) -> Mistake {
  mistake(row.line, "{column} should be {expected}, but is \"{cell(row, column)}\"")
}

fn mistake(line: Size, message: Str) -> Mistake { Mistake { line, message } }

fn malformed(cause: csv.ParseError) -> Mistake {
  Mistake { line: cause.line, message: "{cause.kind.message()}" }
}
