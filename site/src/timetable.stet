// The lines' timetable: when each sets out, how long its trip takes, and where it leaves a file.
import ./calendar { Hour, day, daylight_from }
import ./province { Leg, Line, Place, schools, town }
import ./weather { Forecast }

// Returns the first time from `earliest` on that the line is due to leave its home.
pub fn next_departure(line: Line, earliest: Hour) -> Hour {
  period = line.every_days * day
  line.first_hour + max(earliest - line.first_hour, 0).ceil_div(period) * period
}

// A driver rests for two hours at each stop, or overnight.
pub fn after_rest(arrived: Hour) -> Hour { daylight_from(arrived + 2) }

pub data TimedLeg { leg: Leg, leaves: Hour, arrives: Hour, is_held_up: Bool }

// Times one trip, or its first few legs. The vehicle waits before each road that snow threatens,
// but not before the first if it has set out at `start`. The caller says whether a trip runs.
pub fn timed_legs(
  legs: [Leg],
  start: Hour,
  snow: Forecast,
  has_set_out: Bool = true,
) -> List<TimedLeg> {
  claim every at in 1..result.size { not snow.threatens(result[at].leg.road, result[at].leaves) }
  claim every timed in result { timed.arrives > start }

  var found = List<TimedLeg>(), ready = start
  for at, leg in legs {
    var leaves = ready
    while (at > 0 or not has_set_out) and snow.threatens(leg.road, leaves) {
      leaves = daylight_from(leaves + 1)
    }

    arrives = leaves + leg.road.hours
    found.push(TimedLeg { leg, leaves, arrives, is_held_up: leaves > ready })
    ready = after_rest(arrives)
  }

  found
}

// Whether this is a stop at which the line leaves files for that destination. A file only changes
// vehicles on its way to or from a school that no line from town reaches.
pub fn drops_off(line: Line, stop: Place, destination: Place) -> Bool {
  if line.calls_at(destination) { return stop == destination }
  if line.calls_at(town) and onward_line(town, destination) is not none { return false }
  line.calls_at(stop) and onward_line(stop, destination) is not none
}

// Where this line leaves that school's parts.
pub fn drop_off(line: Line, school: Place) -> Place? {
  schools.first_where(stop => drops_off(line, stop, school))
}

pub fn onward_line(stop: Place, destination: Place) -> Line? {
  Line.all.first_where(line => line.calls_at(stop) and line.calls_at(destination))
}
