// Helpers for the tests that run the real main on a simulated machine.
import server/scenarios { CommandResult, run_command, write_file }
import ./city { City, Host }
import ./geo { Point }
import ./main

// Everything is on one street that runs north, where 0.01 degrees is 0.691 miles.
pub const street_homes = """
  name,latitude,longitude,families
  South,42.30,-83.1,30
  Middle,42.34,-83.1,10
  North,42.39,-83.1,20
  """

pub const street_hosts = """
  name,latitude,longitude,capacity,pinned
  Church,42.30,-83.1,50,
  Library,42.34,-83.1,50,
  School,42.39,-83.1,50,
  """

// For tests in which only the hosts or the options matter.
pub const valid_homes = """
  name,latitude,longitude,families
  Brightmoor,42.393,-83.249,140
  Warrendale,42.348,-83.229,160
  Grandmont,42.39,-83.211,60
  """

// Runs the scene on a machine whose files "homes" and "hosts" start as the sheets above.
pub fn with_tool(scene: fn()) {
  scenarios.run(
    main.main,
    autostart: false,
    files: [("homes", street_homes), ("hosts", street_hosts)],
    scene,
  )
}

pub fn expect_run(home_sheet: Str, host_sheet: Str, options: Str, expected: CommandResult) {
  with_tool(() => {
    write_file("homes", home_sheet)
    write_file("hosts", host_sheet)
    expect run_command("homes hosts {options}") == expected
  })
}

pub fn refusal(message: Str) -> CommandResult {
  CommandResult { exit_code: 2, stderr: "stops: {message}\n" }
}

pub fn coordinates(at: Point) -> Text {
  "{(F64(at.latitude) / 1e6).to_fixed(6)},{(F64(at.longitude) / 1e6).to_fixed(6)}"
}

fn host_row(name: Str, host: Host) -> Text {
  "{name},{coordinates(host.at)},{host.capacity},{host.is_pinned}\n"
}

// Each skipped host's row goes above that of the host with its position, or else at the end.
pub fn write_sheets(city: City) {
  var home_sheet = "name,latitude,longitude,families,minimum\nEmpty,0,0,0,\n"
  for position, home in city.neighborhoods {
    home_sheet.add("N{position},{coordinates(home.at)},{home.families},{home.minimum}\n")
  }

  var host_sheet = "name,latitude,longitude,capacity,pinned\n"
  for position in 0..max(city.hosts.size, city.skipped.size) {
    if city.skipped.get(position) is some(host) { host_sheet.add(host_row("S{position}", host)) }
    if city.hosts.get(position) is some(host) { host_sheet.add(host_row("H{position}", host)) }
  }

  write_file("homes", home_sheet)
  write_file("hosts", host_sheet)
}

// Adds hosts that a plan would want, since they have room for everyone and are where families live.
pub fn add_skipped_hosts(edit city: City) {
  for home in city.neighborhoods.first_items(3) {
    city.skipped.push(Host { name: "", at: home.at, capacity: 1000, is_pinned: false })
  }
}

pub fn skip_options(city: City) -> Text {
  List.filled_by(city.skipped.size, position => "--skip S{position}").join(" ")
}

// Returns the words on each line of the section that begins like this, below its first line.
pub fn printed_rows(output: Str, start: Str) -> List<List<Text>> {
  section = output.split_text("\n\n").first_where(part => part.starts_with(start)) else return []
  section.lines()[1..].map(line => line.words().map(word => "{word}"))
}

pub fn printed_hosts(output: Str) -> List<Text> {
  printed_rows(output, "Stops")[1..].map(row => row[0]).sorted()
}
