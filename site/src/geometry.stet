// Where things are on the map.
import ./calendar { Hour }
import ./province { Leg, Line, Place, Road, town }
import ./timetable { next_departure, timed_legs }
import ./weather { Forecast }
import ./winter { Trip, Winter }

pub data Point { x: F64, y: F64 }

// A road bows to one side by this share of its length.
table bend(road: Road) -> F64 {
  :lake_road                                  => -0.2
  :north_dunes or :otgon_pass or :ider_valley => -0.12
  :south_dunes                                => -0.2
  :river_road                                 => 0.22
  else                                        => 0.1
}

fn Point.toward(self, other: Point, share: F64) -> Point {
  Point { x: @x + (other.x - @x) * share, y: @y + (other.y - @y) * share }
}

fn point_of(place: Place) -> Point { Point { x: place.x, y: place.y } }

pub fn control_point(road: Road) -> Point {
  middle = point_of(road.from).toward(point_of(road.to), 0.5)
  (dx, dy) = (road.to.x - road.from.x, road.to.y - road.from.y)
  Point { x: middle.x - dy * bend(road), y: middle.y + dx * bend(road) }
}

pub fn along(road: Road, share: F64) -> Point {
  control = control_point(road)
  point_of(road.from).toward(control, share).toward(control.toward(point_of(road.to), share), share)
}

// A vehicle stops a little short of each place, so that several can be seen there at once.
fn along_leg(leg: Leg, share: F64) -> Point {
  (dx, dy) = (leg.to.x - leg.from.x, leg.to.y - leg.from.y)
  length = (dx * dx + dy * dy).sqrt()
  (start, end) = (parking_gap(leg.from) / length, 1.0 - parking_gap(leg.to) / length)
  driven = start + (end - start) * share
  along(leg.road, if leg.from == leg.road.from { driven } else { 1.0 - driven })
}

fn parking_gap(place: Place) -> F64 {
  if place == town { 66.0 } else { 48.0 }
}

pub data Whereabouts { line: Line, trip: Trip, is_driving: Bool, is_guess: Bool = false }

pub fn actual(world: Winter, line: Line) -> Whereabouts {
  is_driving = world.network.position(:vehicle(line)) is :driving(_, _)
  Whereabouts { line, trip: world.trip(line), is_driving }
}

// Where the timetable puts a vehicle that the town can't see. It's none if it should be back by
// now.
pub fn presumed(world: Winter, line: Line) -> Whereabouts? {
  if world.network.position(:vehicle(line)) == :at(town) { return actual(world, line) }
  last_due = next_departure(line, world.now() - line.every_days * calendar.day + 1)
  by_timetable(
    line,
    if line.home() == town { world.trip(line).set_out } else { last_due },
    world.now(),
  )
}

fn by_timetable(line: Line, set_out: Hour, now: Hour) -> Whereabouts? {
  var arrived = set_out
  for index, timed in timed_legs(line.legs(), set_out, Forecast {}) {
    if now < timed.leaves { return guess(line, index, arrived, timed.leaves, false) }
    if now < timed.arrives { return guess(line, index, timed.leaves, timed.arrives, true) }
    arrived = timed.arrives
  }

  if line.home() == town { return none }
  guess(line, 0, arrived, next_departure(line, now), false)
}

fn guess(line: Line, leg: Int, since: Hour, until: Hour, is_driving: Bool) -> Whereabouts {
  Whereabouts { line, trip: Trip { leg, since, until }, is_driving, is_guess: true }
}

pub fn Whereabouts.leg(self) -> Leg { @line.legs()[@trip.leg] }

pub fn Whereabouts.point(self, exact_hour: F64) -> Point {
  elapsed = exact_hour - F64(@trip.since)
  if @is_driving {
    return along_leg(@leg(), elapsed / F64(@trip.until - @trip.since))
  }

  // It spends its rest crossing the village, from one road to the next.
  legs = @line.legs()
  came_by = legs[(@trip.leg + legs.size - 1) % legs.size]
  along_leg(came_by, 1.0).toward(along_leg(@leg(), 0.0), min(elapsed / 2.0, 1.0))
}
