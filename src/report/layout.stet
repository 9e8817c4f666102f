// Lays out the report's tables, and writes their trips and miles.
import unicode
import ../flow { Assignment }

// `header` is empty if the rows have labels of their own.
pub data Table {
  title: Text,
  header: List<Text>,
  alignments: List<unicode.Align>,
  rows: List<List<Text>>,
}

pub fn Table.text(self) -> Text {
  rows = if @header.is_empty() { @rows } else { [@header] + @rows }
  aligned = unicode.format_table(rows, @alignments)
  "{@title}\n" + aligned.lines().map(line => "  {line}\n").join("")
}

pub fn further_section(section: Table) -> Text {
  claim if not section.rows.is_empty() { result == "\n" + section.text() }
  claim if section.rows.is_empty() { result.is_empty() }

  if section.rows.is_empty() { "" } else { "\n" + section.text() }
}

pub fn average_trip(assigned: [Assignment]) -> Text {
  claim if flow.average_trip(assigned) is some(average) {
    result == miles(average)
  } else {
    result == "-"
  }

  miles(flow.average_trip(assigned) else return "-")
}

pub fn longest_trip(assigned: [Assignment]) -> Text {
  claim if flow.longest_trip(assigned) is some(longest) {
    result == "{longest}"
  } else {
    result == "-"
  }

  longest = flow.longest_trip(assigned) else return "-"
  "{longest}"
}

// A total of many trips may not fit in a `Miles`.
pub fn miles(hundredths: i128) -> Text {
  require hundredths >= 0

  "{hundredths / 100}.{Int(hundredths % 100).zero_pad(2)}".with_commas()
}
