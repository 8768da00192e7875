import ./province { Road }
import ./weather { Warning }

fn snow_on(road: Road) -> Forecast {
  Forecast { warnings: [Warning { roads: [road], begins: 0, ends: 48 }] }
}

expect [0, 31, 32].map(hour => next_departure(:ider_bus, hour)) == [31, 31, 103]

test "a line takes a file to its school, or to a stop that the Dune mail shares" {
  expect drop_off(:north_mail, :tosontsengel) == :tosontsengel
  expect drop_off(:north_mail, :urgamal) == :yaruu
  expect drop_off(:west_bus, :urgamal) == :aldarkhaan
  expect drop_off(:west_bus, :yaruu) is none and drop_off(:ider_bus, :urgamal) is none
}

test "in clear weather every trip is over before the next is due" (line: Line) {
  var hour = line.first_hour
  for leg in line.legs() { hour = after_rest(hour + leg.road.hours) }
  expect hour <= line.first_hour + line.every_days * day
}

test "snow on the pass would hold the bus at Ider until the morning after it's cleared" {
  // It drives for 5 hours, rests for 2 and drives for 8. The pass is clear at 48 + 120.
  expected = Estimate { on_time: 46, delayed: 168 + 6 + 8, risk: 85 }
  expect estimate(:ider_bus, 31, :tosontsengel, snow_on(:north_pass)) == expected
  expect estimate(:ider_bus, 31, :ider, snow_on(:north_pass))?.risk == 0
}

test "a file for Urgamal waits for the Dune mail" {
  // The bus is at Aldarkhaan at 66, and the mail next leaves there at 102.
  expect estimate(:west_bus, 58, :urgamal, Forecast {})?.on_time == 102 + 11

  // The North mail is at Yaruu at 39. The Dune mail left at 34, and does so again four days later.
  expect estimate(:north_mail, 32, :urgamal, Forecast {})?.on_time == 34 + 96 + 13
}

test "a second copy only saves time in the cases where it would arrive first" {
  risky = Estimate { on_time: 10, delayed: 130, risk: 50 }
  expect hours_saved(risky, Estimate { on_time: 30, delayed: 30, risk: 0 }) == 50
  expect hours_saved(risky, Estimate { on_time: 30, delayed: 200, risk: 20 }) == 40
  expect hours_saved(Estimate { ..risky, risk: 0 }, risky) == 0
}
