import ./policy { Policy }
import ./winter { Setup }

test "a vehicle is drawn on its road, and moves toward where it's going" {
  out = Whereabouts { line: :west_bus, trip: Trip { since: 0, until: 8 }, is_driving: true }
  back = Whereabouts { ..out, trip: Trip { leg: 1, since: 0, until: 8 } }
  expect town.x > out.point(1.0).x > out.point(7.0).x > Place.aldarkhaan.x
  expect town.x > back.point(7.0).x > back.point(1.0).x > Place.aldarkhaan.x
}

test "the town presumes that a snowed-in bus is keeping to its timetable, until it's overdue" {
  var world = Winter(Setup { seed: 1, severity: :mild })
  world.meddle(:blizzard(:north_pass))
  world.run_until(40, Policy {})
  expect not actual(world, :ider_bus).is_driving
  expect presumed(world, :ider_bus) == guess(:ider_bus, 1, 38, 46, true)
  world.run_until(68, Policy {})
  expect presumed(world, :ider_bus) == guess(:ider_bus, 3, 64, 69, true)
  world.run_until(69, Policy {})
  expect presumed(world, :ider_bus) is none
}
