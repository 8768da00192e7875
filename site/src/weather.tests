test "a pass stays shut for five days after the snow stops, and a valley for half of one" {
  var weather = Weather {}
  weather.add_blizzard(:north_pass, 100)
  weather.add_blizzard(:lake_road, 100)
  expect [99, 100, 267, 268].map(hour => weather.is_shut(:north_pass, hour))
    == [false, true, true, false]
  expect weather.is_shut(:lake_road, 159) and not weather.is_shut(:lake_road, 160)
  expect not weather.is_shut(:otgon_pass, 120)
}

test "the forecast only has storms that begin within three days" {
  var weather = Weather {}
  weather.add_blizzard(:north_pass, 100)
  expect not weather.forecast(27).threatens(:north_pass, 100)
  expect weather.forecast(28).threatens(:north_pass, 100)
}

test "a road is never shut without a warning" (
  seed: u16,
  severity: Severity,
  road: Road,
  hour: u8,
) {
  weather = Weather(seed, severity)
  expect not weather.is_shut(road, hour) or weather.forecast(hour).threatens(road, hour)
}
