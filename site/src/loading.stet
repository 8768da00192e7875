// Plans a vehicle's load from what the town knows of a winter, and puts it aboard.
import ./calendar { Hour }
import ./cargo { Cargo, part_size }
import ./dispatcher { Departure, Dispatcher, Plan }
import ./knowledge
import ./look_alike { look_alike_in_town }
import ./network { Carrier, Network, forgets_nothing, have_same_sizes, only_adds }
import ./policy { Policy }
import ./province { Line, Place, town }
import ./weather { Forecast }
import ./winter { Winter }

// What the console would put on this line's empty drive at that hour, if no more news came.
pub fn plan(world: Winter, line: Line, hour: Hour, policy: Policy) -> Plan {
  claim result.picks.size * part_size <= world.network.drive(:vehicle(line)).capacity
  claim every pick in result.picks {
    world.network.has_arrived(:request(pick.request))
      and not world.network.has_receipt(:library(town), :part(pick.request, pick.index))
  }

  known = knowledge.in_town(world.network)
  world.dispatcher.plan_in_turn(
    departure(world, line, hour),
    expected_departures(world),
    known,
    policy,
  )
}

fn departure(world: Winter, line: Line, hour: Hour) -> Departure {
  free_megabytes = world.network.drive(:vehicle(line)).capacity
  Departure { line, hour, free_megabytes, forecast: world.weather.forecast(world.now()) }
}

fn expected_departures(world: Winter) -> List<Departure?> {
  Line.all.map(line => expected_departure(world, line))
}

// It's none if the vehicle is away, or its road is shut and the radio says it may still be then.
fn expected_departure(world: Winter, line: Line) -> Departure? {
  if line.home() != town or world.network.position(:vehicle(line)) != :at(town) { return none }
  due = departure(world, line, world.trip(line).until)
  if warnings_if_shut(world, line).threatens(line.roads()[0], due.hour) { return none }
  due
}

// The warnings that rule out this line's departures. None do while its first road is open.
pub fn warnings_if_shut(world: Winter, line: Line) -> Forecast {
  if world.weather.is_shut(line.roads()[0], world.now()) {
    world.weather.forecast(world.now())
  } else {
    Forecast {}
  }
}

// This isn't given the whole winter, whose claims only hold again once the vehicle has left.
pub fn load(edit network: Network, edit dispatcher: Dispatcher, line: Line, plan: Plan) {
  claim is_after_loading(old network, network, line, dispatcher.first_left)
  claim only_adds(old dispatcher.first_left, dispatcher.first_left, network.now)
  claim every part, left in dispatcher.first_left {
    left == (old dispatcher.first_left.get(part) else network.now)
  }

  for pick in plan.picks {
    invariant is_after_loading(old network, network, line, dispatcher.first_left)

    is_loaded = network.apply(:load(line, pick.request, pick.index))
    if not is_loaded { panic("The plan has a part that can't be loaded.") }
    dispatcher.note_sent(pick.file(), line, network.now)
  }
}

// The console's choices don't depend on anything that's out of the town's sight.
pub proof fn plans_go_by_the_town(a: Winter, b: Winter, line: Line, hour: Hour, policy: Policy) {
  require look_alike_in_town(a, b)
  claim identical(knowledge.in_town(a.network), knowledge.in_town(b.network))
  claim if plan(a, line, hour, policy) returns in_a and plan(b, line, hour, policy) returns in_b {
    identical(in_a, in_b)
  }

  prove every other: Line {
    if expected_departure(a, other) returns in_a and expected_departure(b, other) returns in_b {
      identical(in_a, in_b)
    }
  }

  prove if expected_departures(a) returns in_a and expected_departures(b) returns in_b {
    identical(in_a, in_b)
  }
}

// Only this line's drive has gained files, in town, and each of them is in the ledger.
spec fn is_after_loading(
  before: Network,
  after: Network,
  line: Line,
  first_left: Map<Cargo, Hour>,
) -> Bool {
  after.now == before.now
    and forgets_nothing(before, after)
    and have_same_sizes(before, after)
    and (every place: Place {
      every file: Cargo {
        after.shelf(place).has(file) == before.shelf(place).has(file)
      }
    })
    and every carrier: Carrier {
      after.position(carrier) == before.position(carrier) and every file: Cargo {
        if after.holds(carrier, file) and not before.holds(carrier, file) {
          carrier == :vehicle(line)
            and after.position(carrier) == :at(town)
            and first_left.has(file)
        }
      }
    }
}
