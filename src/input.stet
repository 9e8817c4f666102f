// Reads the staff's two spreadsheets, which are CSV with a header row.
import csv
import unicode
import ./city { Families, Host, Neighborhood }
import ./geo { Point }

pub data Mistake { line: Size, message: Text }

pub Mistake is Shown {
  fn text(self) -> Text { "line {@line}: {@message}" }
}

pub fn neighborhoods(text: Str) -> List<Neighborhood> {
  read_places(text, ["families"], (row, name, at) => Neighborhood {
    name,
    at,
    families: count(row, "families"),
  })
}

// A host's capacity is the smaller of its own and the van's load, and at least one has to be given.
pub fn hosts(text: Str, van_load: Families?) -> List<Host> {
  // Both columns are required even if they're blank, or a misspelled heading would unpin a stop.
  read_places(text, ["capacity", "pinned"], (row, name, at) => {
    Host { name, at, capacity: capacity(row, van_load), is_pinned: is_pinned(row) }
  })
}

// Reads the name and coordinates of each row, and leaves its other columns to `make`.
fn read_places<T: Owned>(
  text: Str,
  other_columns: [Str],
  make: fn(csv.Reader, Str, Point) -> T fails Mistake,
) -> List<T> {
  var row = csv.named_reader(text, ',') catch e { fail malformed(e) }
  row.rename_columns(heading => unicode.name_key(heading)) catch e { fail malformed(e) }
  require_columns(row, ["name", "latitude", "longitude"])
  require_columns(row, other_columns)

  var places = List<T>(), lines_by_name = Map<Text, Size>()
  while (row.next() catch e { fail malformed(e) }) {
    if row.row.all(value => value.is_blank()) { continue }
    name = cell(row, "name")
    if name.is_empty() { fail mistake(row, "the name is blank") }
    key = unicode.name_key(name)
    if lines_by_name.get(key) is some(line) {
      fail mistake(row, "\"{name}\" is already on line {line}")
    }

    lines_by_name[key] = row.line
    places.push(make(row, name, point(row)))
  }

  if places.is_empty() {
    fail Mistake { line: 1, message: "there are no rows below the header" }
  }

  places
}

fn require_columns(header: csv.Reader, columns: [Str]) {
  for column in columns {
    if not header.names.has(column) { fail mistake(header, "there's no \"{column}\" column") }
  }
}

fn point(row: csv.Reader) -> Point {
  latitude = geo.parse_latitude(cell(row, "latitude"))
    else fail bad_cell(row, "latitude", "degrees from -90 to 90")
  longitude = geo.parse_longitude(cell(row, "longitude"))
    else fail bad_cell(row, "longitude", "degrees from -180 to 180")
  Point { latitude, longitude }
}

fn count(row: csv.Reader, column: Str) -> Families {
  if cell(row, column).to_int() is some(number) and Families.of(number) is some(families) {
    return families
  }

  fail bad_cell(row, column, "a whole number from 0 to {u32.max_value()}")
}

fn capacity(row: csv.Reader, van_load: Families?) -> Families {
  // No stop is promised more than the van can bring.
  claim if succeeds and van_load is some(load) { result <= load }

  if cell(row, "capacity").is_empty() {
    return van_load
      else fail mistake(row, "the capacity is blank, so fill it in or give --van-load")
  }

  own = count(row, "capacity")
  if van_load is some(load) { min(own, load) } else { own }
}

fn is_pinned(row: csv.Reader) -> Bool {
  match cell(row, "pinned").lower_ascii() {
    "yes" | "y" | "true" | "1" => true
    "no" | "n" | "false" | "0" | "" => false
    else => fail bad_cell(row, "pinned", "yes, no or blank")
  }
}

fn cell(row: csv.Reader, column: Str) -> Str {
  unicode.trim(row.get(column) else panic("the header was checked for this column"))
}

fn bad_cell(row: csv.Reader, column: Str, expected: Str) -> Mistake {
  mistake(row, "{column} should be {expected}, but is \"{cell(row, column)}\"")
}

fn mistake(row: csv.Reader, message: Str) -> Mistake { Mistake { line: row.line, message } }

fn malformed(cause: csv.ParseError) -> Mistake {
  Mistake { line: cause.line, message: "{cause.kind.message()}" }
}
