// How the lines would run if each of some warnings shut its roads. Snow on a trip's first road
// cancels it. Further on the vehicle waits, and misses any trips that fall due.
import ./calendar { Hour, spring }
import ./province { Line, Place }
import ./timetable { drop_off, next_departure, timed_legs }
import ./weather { Forecast }

pub type Schedule {
  snow: Forecast,

  // The town never sees the Dune mail, so its trips are followed from November, once for all books.
  dune_trips: List<Hour>,
}

pub const on_open_roads = Schedule(Forecast {})

pub fn Schedule.new(snow: Forecast) -> Schedule {
  Schedule { snow, dune_trips: trips(:dune_mail, 0, snow) }
}

// When a file that leaves town on this line at this hour reaches its school.
pub fn Schedule.arrival(self, line: Line, left: Hour, school: Place) -> Hour {
  stop = drop_off(line, school) else panic("The part goes the wrong way.")
  legs = line.legs()
  alights = legs.find_where(leg => leg.to == stop) else panic("The line doesn't call there.")
  dropped = timed_legs(legs[..alights + 1], left, @snow)[alights].arrives
  if stop == school { return dropped }

  var trip = @dune_trips.last_where(hour => hour <= dropped) else next_trip(:dune_mail, 0, @snow)
  loop {
    for timed in timed_legs(Line.dune_mail.legs(), trip, @snow) {
      if timed.leg.from == stop and timed.leaves >= dropped { return timed.arrives }
    }

    trip = next_trip(:dune_mail, back_home(:dune_mail, trip, @snow) + 1, @snow)
  }
}

// When a vehicle that's at home by `earliest` would set out, each time until spring.
pub fn trips(line: Line, earliest: Hour, snow: Forecast) -> List<Hour> {
  claim every hour in result {
    earliest <= hour <= spring and not snow.threatens(line.roads()[0], hour)
  }

  claim every at in 1..result.size { result[at] > back_home(line, result[at - 1], snow) }

  var found = List<Hour>(), hour = next_trip(line, earliest, snow)
  while hour <= spring {
    invariant hour >= earliest and not snow.threatens(line.roads()[0], hour)

    found.push(hour)
    hour = next_trip(line, back_home(line, hour, snow) + 1, snow)
  }

  found
}

fn next_trip(line: Line, earliest: Hour, snow: Forecast) -> Hour {
  claim result >= earliest and not snow.threatens(line.roads()[0], result)

  var hour = next_departure(line, earliest)
  while snow.threatens(line.roads()[0], hour) { hour = next_departure(line, hour + 1) }
  hour
}

pub fn back_home(line: Line, set_out: Hour, snow: Forecast) -> Hour {
  claim result > set_out

  timed_legs(line.legs(), set_out, snow).last()?.arrives else panic("A trip has legs.")
}
