import ./towns { point }

fn group(east: Int, north: Int, families: Families) -> Users {
  Users { at: point(east, north), families }
}

test "a majority holds the center, however far away the others are" {
  expect center([group(1, 2, 11), group(900, -900, 10)]) == point(1, 2)
}

test "each coordinate has its own median" {
  expect center([group(9, 1, 4), group(-3, 5, 4), group(2, 8, 4)]) == point(2, 5)
}

test "a tie goes to the south and the west" {
  expect center([group(4, 1, 7), group(2, 3, 7), group(0, 0, 0)]) == point(2, 1)
}

test "there's no center without families" {
  expect center([]) is none
  expect center([group(1, 1, 0)]) is none
}
