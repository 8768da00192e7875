// Where things are on the map.
import ./province { Leg, Place, Road, town }
import ./whereabouts { Whereabouts }

pub data Point { x: F64, y: F64 }

// A road bows to one side by this share of its length.
table bend(road: Road) -> F64 {
  :lake_road                                  => -0.2
  :north_dunes or :otgon_pass or :ider_valley => -0.12
  :south_dunes                                => -0.2
  :river_road                                 => 0.22
  else                                        => 0.1
}

fn Point.toward(self, other: Point, share: F64) -> Point {
  Point { x: @x + (other.x - @x) * share, y: @y + (other.y - @y) * share }
}

fn point_of(place: Place) -> Point { Point { x: place.x, y: place.y } }

pub fn control_point(road: Road) -> Point {
  middle = point_of(road.from).toward(point_of(road.to), 0.5)
  (dx, dy) = (road.to.x - road.from.x, road.to.y - road.from.y)
  Point { x: middle.x - dy * bend(road), y: middle.y + dx * bend(road) }
}

pub fn along(road: Road, share: F64) -> Point {
  control = control_point(road)
  point_of(road.from).toward(control, share).toward(control.toward(point_of(road.to), share), share)
}

// A vehicle stops a little short of each place, so that several can be seen there at once.
fn along_leg(leg: Leg, share: F64) -> Point {
  (dx, dy) = (leg.to.x - leg.from.x, leg.to.y - leg.from.y)
  length = (dx * dx + dy * dy).sqrt()
  (start, end) = (parking_gap(leg.from) / length, 1.0 - parking_gap(leg.to) / length)
  driven = start + (end - start) * share
  along(leg.road, if leg.from == leg.road.from { driven } else { 1.0 - driven })
}

fn parking_gap(place: Place) -> F64 {
  if place == town { 66.0 } else { 48.0 }
}

pub fn vehicle_point(seen: Whereabouts, exact_hour: F64) -> Point {
  elapsed = exact_hour - F64(seen.trip.since)
  if seen.is_driving {
    return along_leg(seen.leg(), elapsed / F64(seen.trip.until - seen.trip.since))
  }

  // It spends its rest crossing the village, from one road to the next.
  legs = seen.line.legs()
  came_by = legs[(seen.trip.leg + legs.size - 1) % legs.size]
  along_leg(came_by, 1.0).toward(along_leg(seen.leg(), 0.0), min(elapsed / 2.0, 1.0))
}
