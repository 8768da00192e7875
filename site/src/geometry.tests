import ./winter { Trip }

test "a vehicle is drawn on its road, and moves toward where it's going" {
  out = Whereabouts { line: :west_bus, trip: Trip { since: 0, until: 8 }, is_driving: true }
  back = Whereabouts { ..out, trip: Trip { leg: 1, since: 0, until: 8 } }
  expect town.x > vehicle_point(out, 1.0).x > vehicle_point(out, 7.0).x > Place.aldarkhaan.x
  expect town.x > vehicle_point(back, 7.0).x > vehicle_point(back, 1.0).x > Place.aldarkhaan.x
}
