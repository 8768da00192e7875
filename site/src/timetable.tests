expect [0, 31, 32].map(hour => next_departure(:ider_bus, hour)) == [31, 31, 103]

test "a line takes a file to its school, or to a stop that the Dune mail shares" {
  expect drop_off(:north_mail, :tosontsengel) == :tosontsengel
  expect drop_off(:north_mail, :urgamal) == :yaruu
  expect drop_off(:west_bus, :urgamal) == :aldarkhaan
  expect drop_off(:west_bus, :yaruu) is none and drop_off(:ider_bus, :urgamal) is none
}

test "in clear weather every trip is over before the next is due" (line: Line) {
  var hour = line.first_hour
  for leg in line.legs() { hour = after_rest(hour + leg.road.hours) }
  expect hour <= line.first_hour + line.every_days * day
}
