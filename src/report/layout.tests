test "there's no average or longest trip if nobody is served" {
  expect average_trip([]) == "-" and longest_trip([]) == "-"
}

test "miles have two decimal places, and commas" (hundredths: u64) {
  expect miles(hundredths)
    == "{Int(hundredths / 100).with_commas()}.{hundredths / 10 % 10}{hundredths % 10}"
}
