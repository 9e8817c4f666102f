// These tests run the real main on a simulated machine.
import server/scenarios { CommandResult, run_command, start_command, write_file }
import ./geo { Point }
import ./towns

// Everything is on one street that runs north, where 0.01 degrees is 0.691 miles.
const homes = """
  name,latitude,longitude,families
  South,42.30,-83.1,30
  Middle,42.34,-83.1,10
  North,42.39,-83.1,20
  """

const hosts = """
  name,latitude,longitude,capacity,pinned
  Church,42.30,-83.1,50,
  Library,42.34,-83.1,50,
  School,42.39,-83.1,50,
  """

fn with_tool(scene: fn()) {
  scenarios.run(main, autostart: false, files: [("homes", homes), ("hosts", hosts)], scene)
}

fn refusal(message: Str) -> CommandResult {
  CommandResult { exit_code: 2, stderr: "stops: {message}\n" }
}

test "the whole report for one stop" with scenarios {
  with_tool(() => {
    stdout = """
      Plan for 1 stop (trips are in miles, one way)
        Families served      45
        Families unserved    15
        Average trip       2.23
        Longest trip       3.46
        Trip limit         4.00

      Stops
        Host     Families  Capacity  Average  Longest  Pinned
        Library        45        45     2.23     3.46  no

      Assignments
        Neighborhood  Families  Trip  Stop
        South               30  2.77  Library
        Middle              10  0.00  Library
        North                5  3.46  Library

      Unserved
        Neighborhood  Families  Why
        North               15  the stops within the limit are full

      Gain from each extra stop
        Stops  Served  Unserved  Average  Longest  Total miles
            1      45        15     2.23     3.46       100.40
            2      60         0     0.46     2.77        27.70
            3      60         0     0.00     0.00         0.00

        Stop 2 serves 15 more families, and saves 72.70 miles of travel.
          Open Church
          Open School
          Close Library
        Stop 3 saves 27.70 miles of travel.
          Open Library
        No host is left for another stop.

      """
    expect run_command("homes hosts --stops 1 --max-trip 4 --van-load 45")
      == CommandResult { stdout }
  })
}

test "--extra may be 0, or more than there are hosts" with scenarios {
  with_tool(() => {
    command = "homes hosts --stops 1 --max-trip 4"
    whole = run_command(command).stdout
    expect run_command("{command} --extra {Int.max_value()}").stdout == whole
    expect run_command("{command} --extra 0").stdout == whole.cut_text("\nGain").0
  })
}

test "a pinned host gets the only stop, though another would serve more" with scenarios {
  with_tool(() => {
    write_file("hosts", hosts + "yes")
    outcome = run_command("homes hosts --stops 1 --max-trip 4")
    expect outcome.stdout.contains("  School        30        50     1.15     3.46  yes\n")
  })
}

test "there have to be enough hosts for the stops, and enough stops for the pins" with scenarios {
  with_tool(() => {
    expect run_command("homes hosts --stops 4 --max-trip 4")
      == refusal("--stops is 4, but the list has only 3 hosts")
    write_file("hosts", hosts.replace("50,", "50,yes"))
    expect run_command("homes hosts --stops 2 --max-trip 4")
      == refusal("--stops is 2, but 3 hosts are pinned")
  })
}

fn coordinates(at: Point) -> Text {
  "{(F64(at.latitude) / 1e6).to_fixed(6)},{(F64(at.longitude) / 1e6).to_fixed(6)}"
}

fn write_sheets(city: City) {
  var home_sheet = "name,latitude,longitude,families\nEmpty,0,0,0\n"
  for position, home in city.neighborhoods {
    home_sheet.add("N{position},{coordinates(home.at)},{home.families}\n")
  }

  var host_sheet = "name,latitude,longitude,capacity,pinned\n"
  for position, host in city.hosts {
    host_sheet.add("H{position},{coordinates(host.at)},{host.capacity},{host.is_pinned}\n")
  }

  write_file("homes", home_sheet)
  write_file("hosts", host_sheet)
}

// Returns the words on each line of the section that begins like this, below its first line.
fn printed_rows(output: Str, start: Str) -> List<List<Text>> {
  section = output.split_text("\n\n").first_where(part => part.starts_with(start)) else return []
  section.lines()[1..].map(line => line.words().map(word => "{word}"))
}

fn printed_hosts(output: Str) -> List<Text> {
  printed_rows(output, "Stops")[1..].map(row => row[0]).sorted()
}

// The number of stops, the served and unserved families, and the average and longest trips.
fn printed_totals(output: Str) -> List<Text> {
  figures = printed_rows(output, "Plan")[..4].map(row => row[2])
  ["{printed_hosts(output).size}"] + figures
}

test "an extra stop's row and changes are what we get by asking for it" with scenarios {
  var city = towns.random_city(u64(each(0..60)), max_homes: 8, max_hosts: 6, max_families: 9)
  if each(false, true) { city.max_trip = 0 }  // Every plan then has the same total miles.
  with_tool(() => {
    write_sheets(city)
    command = "homes hosts --max-trip {city.max_trip} --extra 1"
    for stops in max(city.pinned_count(), 1)..city.hosts.size {
      before = run_command("{command} --stops {stops}").stdout
      after = run_command("{command} --stops {stops + 1}").stdout
      gains = printed_rows(before, "Gain")
      expect gains[1][..5] == printed_totals(before) and gains[2][..5] == printed_totals(after)

      changes = printed_rows(before, "  Stop ").filter(row => row[0] != "No")
      if (gains[1][1], gains[1][5]) == (gains[2][1], gains[2][5]) {
        expect before.contains("gains nothing") and changes.is_empty()
        continue
      }

      var open = printed_hosts(before)
      for row in changes {
        expect row[0] == if open.has(row[1]) { "Close" } else { "Open" }
        if row[0] == "Open" { open.push(row[1]) } else { open.retain(name => name != row[1]) }
      }

      expect open.sorted() == printed_hosts(after)
    }
  })
}

test "a blank capacity needs --van-load" with scenarios {
  with_tool(() => {
    command = "homes hosts --stops 1 --max-trip 4"
    filled_in = run_command(command)
    write_file("hosts", hosts.replace("50", ""))
    expect run_command("{command} --van-load 50") == filled_in
    expect run_command(command)
      == refusal("hosts: line 2: the capacity is blank, so fill it in or give --van-load")
  })
}

test "a bad file is named" with scenarios {
  with_tool(() => {
    expect run_command("homes lost --stops 1 --max-trip 4")
      == refusal("lost: no such file or folder")
    expect run_command("hosts homes --stops 1 --max-trip 4")
      == refusal(`hosts: line 1: there's no "families" column`)
  })
}

test "a bad or missing option is named" with scenarios {
  (name, arguments) = each(
    ("--stops", "--max-trip 4"),
    ("--stops", "--stops 0 --max-trip 4"),
    ("--max-trip", "--stops 1"),
    ("--max-trip", "--stops 1 --max-trip -1"),
    ("--max-trip", "--stops 1 --max-trip 3.459"),
    ("--extra", "--stops 1 --max-trip 4 --extra -1"),
    ("--van-load", "--stops 1 --max-trip 4 --van-load -1"),
  )
  with_tool(() => {
    outcome = run_command("homes hosts {arguments}")
    expect outcome.exit_code == 2 and outcome.stdout == ""
    expect outcome.stderr.lines()[0].contains(name)
  })
}

test "a reader that goes away ends the tool with 141" with scenarios {
  with_tool(() => {
    process = start_command("homes hosts --stops 1 --max-trip 4")
    process.close_output()
    expect process.wait_for_exit(1m) == 141
  })
}
