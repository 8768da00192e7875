// What the map, the side panel and the vehicles' cards may show of a winter, through each lens.
import ./cargo { Request }
import ./dispatcher { Plan }
import ./drive { Drive }
import ./geometry { Whereabouts }
import ./journal { Entry }
import ./network { Carrier }
import ./policy { Policy }
import ./province { Line, Road, town }
import ./winter { Winter }
import ./wording

pub table Lens | label: Str {
  truth        | "As it really is"
  town         | "As you know it"
}

pub table Condition | label: Str {
  open              | "Open, with no snow forecast."
  warned            | "The radio has a snow warning for this road."
  shut              | "Shut by snow."
}

// It's none for a vehicle that the town has lost track of.
pub fn Lens.whereabouts(self, world: Winter, line: Line) -> Whereabouts? {
  if self == :town { geometry.presumed(world, line) } else { geometry.actual(world, line) }
}

fn Lens.can_see(self, world: Winter, carrier: Carrier) -> Bool {
  self == :truth or world.network.position(carrier) == :at(town)
}

pub fn Lens.drive(self, world: Winter, carrier: Carrier) -> Drive? {
  if @can_see(world, carrier) { world.network.drive(carrier) } else { none }
}

pub fn Lens.contents(self, world: Winter, carrier: Carrier) -> List<(Request, Text)> {
  if @can_see(world, carrier) { wording.contents(world.network, carrier) } else { [] }
}

// From town she can see only the roads that start there.
pub fn Lens.condition(self, world: Winter, road: Road) -> Condition {
  is_seen = self == :truth or road.from == town
  if is_seen and world.weather.is_shut(road, world.now()) { return :shut }
  if world.weather.forecast(world.now()).threatens_from(road, world.now()) {
    :warned
  } else {
    :open
  }
}

pub fn Lens.entries(self, world: Winter) -> List<Entry> {
  world.journal.entries.filter(entry => self == :truth or entry.place == town)
}

// It's none unless the vehicle is waiting in town.
pub fn next_load(world: Winter, line: Line, policy: Policy) -> Plan? {
  if world.network.position(:vehicle(line)) != :at(town) { return none }
  world.plan(line, world.trip(line).until, policy)
}
