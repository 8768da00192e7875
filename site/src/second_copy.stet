// What a second copy is worth, by the timetable and the radio's forecast.
//
// Unlike schedule.stet, this takes no trip to be canceled or missed: snow only holds each one up.
// It has to stay that way. These figures decide loads, and a saved winter is played again from its
// moves, so better ones would change how it ends.
import ./calendar { Hour, day }
import ./province { Line, Place, town }
import ./timetable { TimedLeg, drop_off, next_departure, onward_line, timed_legs }
import ./weather { Forecast }

// A file arrives at `on_time` if its roads stay open. `risk` is the chance in percent that they
// don't, and it's then expected at `delayed`.
pub data Estimate { on_time: Hour, delayed: Hour, risk: Int }

// For a file that leaves town on this line at this hour. It's none if the line goes the wrong way.
pub fn estimate(line: Line, leaves: Hour, school: Place, forecast: Forecast) -> Estimate? {
  stop = try drop_off(line, school)
  clear = try journey(line, leaves, stop, school, Forecast {})
  snowy = try journey(line, leaves, stop, school, forecast)
  Estimate { on_time: clear.hour, delayed: snowy.hour, risk: 100 - snowy.open_percent }
}

// How many hours sooner a file can be expected if a second copy goes too. The two are taken to be
// delayed independently.
pub fn hours_saved(first: Estimate, second: Estimate) -> Int {
  var total = 0
  for (first_hour, first_chance) in first.outcomes() {
    for (second_hour, second_chance) in second.outcomes() {
      total += first_chance * second_chance * max(first_hour - second_hour, 0)
    }
  }

  total / (100 * 100)
}

fn Estimate.outcomes(self) -> List<(Hour, Int)> { [(@on_time, 100 - @risk), (@delayed, @risk)] }

// The time so far if every threatened road is shut, and the chance that none of them is.
type Passage { hour: Hour, open_percent: Int = 100 }

fn journey(line: Line, leaves: Hour, stop: Place, school: Place, forecast: Forecast) -> Passage? {
  first = try ride_uncanceled(line, line.home(), stop, Passage { hour: leaves }, forecast)
  if stop == school { return first }
  ride_uncanceled(try onward_line(stop, school), stop, school, first, forecast)
}

// Follows every trip in the timetable, from one that may be under way, until one carries the file.
fn ride_uncanceled(
  line: Line,
  from: Place,
  to: Place,
  ready: Passage,
  forecast: Forecast,
) -> Passage? {
  // Every load has many estimates, so the rest of the trip isn't timed.
  legs = line.legs()
  boards = try legs.find_where(leg => leg.from == from)
  alights = boards + try legs[boards..].find_where(leg => leg.to == to)

  // Files are only loaded in town once the driver can see that the first road is open.
  has_set_out = line.home() == town
  var trip = next_departure(line, ready.hour - line.every_days * day + 1)
  loop {
    timed = timed_legs(legs[..alights + 1], trip, forecast, has_set_out: has_set_out)
    if timed[boards].leaves >= ready.hour {
      return Passage { hour: timed[alights].arrives, open_percent: chance_open(timed, ready) }
    }

    trip = next_departure(line, trip + 1)
  }
}

fn chance_open(legs: [TimedLeg], so_far: Passage) -> Int {
  var percent = so_far.open_percent
  for timed in legs {
    if timed.is_held_up {
      percent = percent * (100 - timed.leg.road.terrain.shut_percent) / 100
    }
  }

  percent
}
