// Where each vehicle is on its trip, and where the town takes it to be.
import ./calendar { Hour, day }
import ./province { Leg, Line, town }
import ./timetable { next_departure, timed_legs }
import ./weather { Forecast }
import ./winter { Trip, Winter }

pub data Whereabouts { line: Line, trip: Trip, is_driving: Bool, is_guess: Bool = false }

pub fn Whereabouts.leg(self) -> Leg { @line.legs()[@trip.leg] }

pub fn actual(world: Winter, line: Line) -> Whereabouts {
  is_driving = world.network.position(:vehicle(line)) is :driving(_, _)
  Whereabouts { line, trip: world.trip(line), is_driving }
}

// Where the timetable puts a vehicle that the town can't see. It's none if it's overdue.
pub fn presumed(world: Winter, line: Line) -> Whereabouts? {
  if world.network.position(:vehicle(line)) == :at(town) { return actual(world, line) }
  last_due = next_departure(line, world.now() - line.every_days * day + 1)
  by_timetable(
    line,
    if line.home() == town { world.trip(line).set_out } else { last_due },
    world.now(),
  )
}

// Whether a vehicle from town is still away, though the timetable has it back by now.
pub fn is_overdue(world: Winter, line: Line) -> Bool { presumed(world, line) is none }

fn by_timetable(line: Line, set_out: Hour, now: Hour) -> Whereabouts? {
  var arrived = set_out
  for index, timed in timed_legs(line.legs(), set_out, Forecast {}) {
    if now < timed.leaves { return guess(line, index, arrived, timed.leaves, false) }
    if now < timed.arrives { return guess(line, index, timed.leaves, timed.arrives, true) }
    arrived = timed.arrives
  }

  if line.home() == town { return none }
  guess(line, 0, arrived, next_departure(line, now), false)
}

fn guess(line: Line, leg: Int, since: Hour, until: Hour, is_driving: Bool) -> Whereabouts {
  Whereabouts { line, trip: Trip { leg, since, until }, is_driving, is_guess: true }
}
