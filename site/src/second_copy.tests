import ./province { Road }
import ./weather { Warning }

fn snow_on(road: Road) -> Forecast {
  Forecast { warnings: [Warning { roads: [road], begins: 0, ends: 48 }] }
}

test "snow on the pass would hold the bus at Ider until the morning after it's cleared" {
  // It drives for 5 hours, rests for 2 and drives for 8. The pass is clear at 48 + 120.
  expected = Estimate { on_time: 46, delayed: 168 + 6 + 8, risk: 85 }
  expect estimate(:ider_bus, 31, :tosontsengel, snow_on(:north_pass)) == expected
  expect estimate(:ider_bus, 31, :ider, snow_on(:north_pass))?.risk == 0
}

test "a file for Urgamal waits for the Dune mail" {
  // The bus is at Aldarkhaan at 66, and the mail next leaves there at 102.
  expect estimate(:west_bus, 58, :urgamal, Forecast {})?.on_time == 102 + 11

  // The North mail is at Yaruu at 39. The Dune mail left at 34, and does so again four days later.
  expect estimate(:north_mail, 32, :urgamal, Forecast {})?.on_time == 34 + 96 + 13
}

test "snow on the Dune mail's first road is taken to hold it up, and not to cancel its trip" {
  // It's due out at 102, and the road is clear at 110 + 24. Its next trip isn't until 198.
  snow = Forecast { warnings: [Warning { roads: [:south_dunes], begins: 100, ends: 110 }] }
  expect estimate(:west_bus, 58, :urgamal, snow)
    == Estimate { on_time: 102 + 11, delayed: 134 + 11, risk: 30 }
}

test "a second copy only saves time in the cases where it would arrive first" {
  risky = Estimate { on_time: 10, delayed: 130, risk: 50 }
  expect hours_saved(risky, Estimate { on_time: 30, delayed: 30, risk: 0 }) == 50
  expect hours_saved(risky, Estimate { on_time: 30, delayed: 200, risk: 20 }) == 40
  expect hours_saved(Estimate { ..risky, risk: 0 }, risky) == 0
}
