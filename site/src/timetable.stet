// The lines' timetable, and what a second copy is worth by that and the radio's forecast.
import ./calendar { Hour, day, daylight_from }
import ./province { Line, Place, schools, town }
import ./weather { Forecast }

// Returns the first time from `earliest` on that the line is due to leave its home.
pub fn next_departure(line: Line, earliest: Hour) -> Hour {
  period = line.every_days * day
  line.first_hour + max(earliest - line.first_hour, 0).ceil_div(period) * period
}

// A driver rests for two hours at each stop, or overnight.
pub fn after_rest(arrived: Hour) -> Hour { daylight_from(arrived + 2) }

// Whether this is a stop at which the line leaves files for that destination. A file only changes
// vehicles on its way to or from a school that no line from town reaches.
pub fn drops_off(line: Line, stop: Place, destination: Place) -> Bool {
  if line.calls_at(destination) { return stop == destination }
  if line.calls_at(town) and onward_line(town, destination) is not none { return false }
  line.calls_at(stop) and onward_line(stop, destination) is not none
}

// Where this line leaves that school's parts.
pub fn drop_off(line: Line, school: Place) -> Place? {
  schools.first_where(stop => drops_off(line, stop, school))
}

fn onward_line(stop: Place, destination: Place) -> Line? {
  Line.all.first_where(line => line.calls_at(stop) and line.calls_at(destination))
}

// A file arrives at `on_time` if its roads stay open. `risk` is the chance in percent that they
// don't, and it's then expected at `delayed`.
pub data Estimate { on_time: Hour, delayed: Hour, risk: Int }

// For a file that leaves town on this line at this hour. It's none if the line goes the wrong way.
pub fn estimate(line: Line, leaves: Hour, school: Place, forecast: Forecast) -> Estimate? {
  clear = try journey(line, leaves, school, Forecast {})
  snowy = try journey(line, leaves, school, forecast)
  Estimate { on_time: clear.hour, delayed: snowy.hour, risk: 100 - snowy.open_percent }
}

// How many hours sooner a file can be expected if a second copy goes too. The two are taken to be
// delayed independently.
pub fn hours_saved(first: Estimate, second: Estimate) -> Int {
  var total = 0
  for (first_hour, first_chance) in first.outcomes() {
    for (second_hour, second_chance) in second.outcomes() {
      total += first_chance * second_chance * max(first_hour - second_hour, 0)
    }
  }

  total / (100 * 100)
}

fn Estimate.outcomes(self) -> List<(Hour, Int)> { [(@on_time, 100 - @risk), (@delayed, @risk)] }

// The time so far if every threatened road is shut, and the chance that none of them is.
type Progress { hour: Hour, open_percent: Int = 100 }

fn journey(line: Line, leaves: Hour, school: Place, forecast: Forecast) -> Progress? {
  stop = try drop_off(line, school)
  first = ride(line, line.home(), stop, Progress { hour: leaves }, forecast)
  if stop == school { return first }
  ride(try onward_line(stop, school), stop, school, first, forecast)
}

// Follows the line's trips, from one that may be under way, until one carries the file.
fn ride(line: Line, from: Place, to: Place, ready: Progress, forecast: Forecast) -> Progress {
  var trip = next_departure(line, ready.hour - line.every_days * day + 1)
  loop {
    var progress = Progress { ..ready, hour: trip }, is_aboard = false
    for leg in line.legs() {
      // Files are only loaded in town once the driver can see that the first road is open.
      if leg.from != town and forecast.threatens(leg.road, progress.hour) {
        progress.open_percent = progress.open_percent * (100 - leg.road.terrain.shut_percent) / 100
        while forecast.threatens(leg.road, progress.hour) {
          progress.hour = daylight_from(progress.hour + 1)
        }
      }

      if leg.from == from and progress.hour >= ready.hour { is_aboard = true }
      progress.hour += leg.road.hours
      if is_aboard and leg.to == to { return progress }
      progress.hour = after_rest(progress.hour)
    }

    trip = next_departure(line, trip + 1)
  }
}
