import random
import ./calendar { Hour, day, spring }
import ./province { Road }

// The radio announces a storm this long before it begins.
const warning_hours = 3 * day

pub table Severity | label: Str                | hours_between_storms: Int {
  mild             | "Mild winter"             | 170
  hard             | "Hard winter"             | 80
  dzud             | "Dzud, the cruelest kind" | 42
}

// What the radio says of a storm. It doesn't say which roads the snow will shut.
pub data Warning { roads: List<Road>, begins: Hour, ends: Hour }
pub data Storm { warning: Warning, shuts: List<Road> }
pub data Weather { storms: List<Storm> = [] }
pub data Forecast { warnings: List<Warning> = [] }

fn Warning.threatens(self, road: Road, hour: Hour) -> Bool {
  @begins <= hour < @ends + road.terrain.clearing_hours and @roads.has(road)
}

// The whole winter's storms are drawn at the start, so that other policies can face the same ones.
pub fn Weather.new(seed: Int, severity: Severity) -> Weather {
  var rng = random.stream(seed, 0)
  var storms = List<Storm>()
  var begins = rng.below(severity.hours_between_storms)
  while begins < spring {
    roads = roads_near(Road.all[rng.below(Road.all.size)])
    warning = Warning { roads, begins, ends: begins + rng.between(day, 3 * day) }
    shuts = warning.roads.filter(road => rng.below(100) < road.terrain.shut_percent)
    storms.push(Storm { warning, shuts })
    begins += rng.between(6, 2 * severity.hours_between_storms)
  }

  Weather { storms }
}

fn roads_near(center: Road) -> List<Road> {
  storm_radius = 200.0
  Road.all.filter(road => {
    dx = (road.from.x + road.to.x - center.from.x - center.to.x) / 2.0
    dy = (road.from.y + road.to.y - center.from.y - center.to.y) / 2.0
    dx * dx + dy * dy <= storm_radius * storm_radius
  })
}

// Snows on one road for two days, and is sure to shut it.
pub fn Weather.add_blizzard(edit self, road: Road, now: Hour) {
  warning = Warning { roads: [road], begins: now, ends: now + 2 * day }
  @storms.push(Storm { warning, shuts: [road] })
}

pub fn Weather.is_shut(self, road: Road, hour: Hour) -> Bool {
  @storms.any(storm => storm.warning.threatens(road, hour) and storm.shuts.has(road))
}

pub fn Weather.forecast(self, now: Hour) -> Forecast {
  // The radio tells of each storm three days ahead, and no sooner. It passes on only the warning.
  claim every warning in result.warnings {
    warning.begins <= now + 3 * 24 and any storm in @storms { storm.warning == warning }
  }

  claim every storm in @storms {
    storm.warning.begins > now + 3 * 24 or result.warnings.has(storm.warning)
  }

  announced = @storms.filter(storm => storm.warning.begins <= now + warning_hours)
  Forecast { warnings: announced.map(storm => storm.warning) }
}

pub fn Forecast.threatens(self, road: Road, hour: Hour) -> Bool {
  @warnings.any(warning => warning.threatens(road, hour))
}

// Takes these roads out of the warnings that cover them at this hour, clearing included.
pub fn Forecast.sparing(self, spared: [Road], hour: Hour) -> Forecast {
  Forecast {
    warnings: @warnings.map(warning => Warning {
      ..warning,
      roads: warning.roads.filter(road => not (spared.has(road) and warning.threatens(road, hour))),
    }),
  }
}

pub fn Forecast.is_snowing(self, road: Road, hour: Hour) -> Bool {
  @warnings.any(warning => warning.begins <= hour < warning.ends and warning.roads.has(road))
}

// Whether the road may be shut at this hour or at any later one that's been forecast.
pub fn Forecast.threatens_from(self, road: Road, hour: Hour) -> Bool {
  @warnings.any(warning => warning.threatens(road, max(hour, warning.begins)))
}
