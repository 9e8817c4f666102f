import ./towns

fn named(name: Str, is_pinned: Bool = false) -> Host {
  Host { ..towns.host(0, 9, is_pinned: is_pinned), name }
}

test "a name is compared as the sheet's names are" {
  name = each(
    "St Ren\u{e9}",
    "ST REN\u{c9}",
    " st \t\u{a0}ren\u{e9} ",
    "\u{feff}St Re\u{ad}n\u{e9}\u{200f}",
    "St Rene\u{301}",
  )
  (church, hall) = (named("St  Re\u{200b}n\u{e9}"), named("St Ren\u{e9} Hall"))
  expect split([church, hall], [name]) == Split { remaining: [hall], skipped: [church] }
}

test "only a whole name will do" {
  name = each("Ash", "Church", "AshChurch", "Ash Church 2", "Ash Church,Hall", "", "\u{200b}")
  expect split([named("Ash Church"), named("Hall")], ["Hall", name]) fails Problem.not_listed(name)
}

test "each host is skipped once and in row order, however it's named" {
  (a, b, c, d) = (named("A"), named("B"), named("C", is_pinned: true), named("D"))
  expect split([a, b, c, d], ["d", "A", "D"]) == Split { remaining: [b, c], skipped: [a, d] }
  expect split([a, b, c, d], []) == Split { remaining: [a, b, c, d], skipped: [] }
}

test "a pinned host can't be skipped" {
  expect split([named("A"), named("B", is_pinned: true)], ["a", "b"]) fails Problem.pinned("B")
}
