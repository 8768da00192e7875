// What the map, the side panel and the vehicles' cards may show of a winter, through each lens.
import ./cargo { Cargo, Request }
import ./dispatcher { Plan }
import ./drive { Drive }
import ./journal { Entry }
import ./loading
import ./look_alike { look_alike_in_town }
import ./network { Carrier, Network }
import ./policy { Policy }
import ./province { Line, Road, town }
import ./whereabouts { Whereabouts, actual, presumed }
import ./winter { Winter }
import ./wording

pub table Lens | label: Str {
  truth        | "As it really is"
  town         | "As you know it"
}

pub table Condition | label: Str {
  open              | "Open, with no snow forecast."
  warned            | "The radio has a snow warning for this road."
  shut              | "Shut by snow."
}

// It's none for a vehicle that the town has lost track of.
pub fn Lens.whereabouts(self, world: Winter, line: Line) -> Whereabouts? {
  if self == :town { presumed(world, line) } else { actual(world, line) }
}

fn Lens.can_see(self, world: Winter, carrier: Carrier) -> Bool {
  self == :truth or world.network.position(carrier) == :at(town)
}

pub fn Lens.drive(self, world: Winter, carrier: Carrier) -> Drive? {
  if @can_see(world, carrier) { world.network.drive(carrier) } else { none }
}

pub fn Lens.contents(self, world: Winter, carrier: Carrier) -> List<(Request, Text)> {
  if not @can_see(world, carrier) { return [] }
  wording.contents(world.network.drive(carrier).files, spare_files(world.network, carrier))
}

fn spare_files(network: Network, carrier: Carrier) -> List<Cargo> {
  network.drive(carrier).files.filter(file => network.may_erase(carrier, file))
}

// From town she can see only the roads that start there.
pub fn Lens.condition(self, world: Winter, road: Road) -> Condition {
  is_seen = self == :truth or road.from == town
  if is_seen and world.weather.is_shut(road, world.now()) { return :shut }
  if world.weather.forecast(world.now()).threatens_from(road, world.now()) {
    :warned
  } else {
    :open
  }
}

pub fn Lens.entries(self, world: Winter) -> List<Entry> {
  claim self == :truth or every entry in result { entry.place == town }

  world.journal.entries.filter(entry => self == :truth or entry.place == town)
}

// It's none unless the vehicle is waiting in town.
pub fn next_load(world: Winter, line: Line, policy: Policy) -> Plan? {
  if world.network.position(:vehicle(line)) != :at(town) { return none }
  loading.plan(world, line, world.trip(line).until, policy)
}

// "As you know it" shows the same, whatever may be happening out of the town's sight.
pub proof fn the_town_sees_no_further(
  a: Winter,
  b: Winter,
  line: Line,
  road: Road,
  policy: Policy,
) {
  require look_alike_in_town(a, b)
  claim if Lens.town.whereabouts(a, line) returns in_a
      and Lens.town.whereabouts(b, line) returns in_b {
    in_a == in_b
  }

  claim Lens.town.condition(a, road) == Lens.town.condition(b, road)
  claim if next_load(a, line, policy) returns in_a and next_load(b, line, policy) returns in_b {
    identical(in_a, in_b)
  }

  loading.plans_go_by_the_town(a, b, line, a.trip(line).until, policy)
}

pub proof fn the_town_sees_no_other_drive(a: Winter, b: Winter, carrier: Carrier) {
  require look_alike_in_town(a, b)
  claim identical(Lens.town.drive(a, carrier), Lens.town.drive(b, carrier))
  claim identical(Lens.town.contents(a, carrier), Lens.town.contents(b, carrier))

  if a.network.position(carrier) == :at(town) {
    spec files = a.network.drive(carrier).files
    prove every file in files {
      a.network.may_erase(carrier, file) == b.network.may_erase(carrier, file)
    }

    filter_same(
      files,
      file => a.network.may_erase(carrier, file),
      file => b.network.may_erase(carrier, file),
    )
  }
}
