import ./policy { Policy }
import ./setup { Setup }

test "the town presumes that a snowed-in bus is keeping to its timetable, until it's overdue" {
  var world = Winter(Setup { seed: 1, severity: :mild })
  world.meddle(:blizzard(:north_pass))
  world.run_until(40, Policy {})
  expect not actual(world, :ider_bus).is_driving
  expect presumed(world, :ider_bus) == guess(:ider_bus, 1, 38, 46, true)
  world.run_until(68, Policy {})
  expect presumed(world, :ider_bus) == guess(:ider_bus, 3, 64, 69, true)
  expect not is_overdue(world, :ider_bus)
  world.run_until(69, Policy {})
  expect presumed(world, :ider_bus) is none and is_overdue(world, :ider_bus)
}
