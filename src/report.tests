import ./city { City }
import ./plan { Plan }
import ./towns { home, host }

test "a name can't send control codes to the terminal" {
  var city = City { neighborhoods: [home(0, 1)], hosts: [host(0, 1)], max_trip: 2 }
  city.hosts[0].name = "a\u{1b}[2Jb"
  city.skipped = [host(1, 1)]
  city.skipped[0].name = "c\u{1b}[2Jd"
  opened = Plan.new(Frozen.of(city), [0])
  expect not describe(opened).contains("\u{1b}")
  expect not gains([Plan.new(Frozen.of(city), []), opened]).contains("\u{1b}")
}
