// What the drives do when they meet. Each choice here uses only what's at the stop.
import ./cargo { Cargo, Request, request_size }
import ./network { Carrier, Network, forgets_nothing, have_same_sizes }
import ./province { Line, Place }
import ./timetable { drops_off }

// Delivers or hands on the files that end their ride here. Returns those that are new to the shelf,
// and the parts that were erased to make room.
pub fn unload(edit network: Network, line: Line, stop: Place) -> (List<Cargo>, List<Cargo>) {
  claim is_after_meetings(old network, network)

  vehicle = Carrier.vehicle(line)
  files = copy network.drive(vehicle).files
  arriving = files.filter(file => file.destination() == stop and not network.shelf(stop).has(file))
  for file in arriving {
    invariant is_after_meetings(old network, network)

    network.apply(:deliver(vehicle, file))
  }

  // The news comes first, since its receipts may free room on the school's drive.
  swap_news(edit network, stop)
  var erased = List<Cargo>()
  for file in files {
    invariant is_after_meetings(old network, network)

    if not drops_off(line, stop, file.destination()) { continue }
    if file is :request(request) and network.holds(vehicle, file) {
      trade_for_room(edit network, line, stop)

      // A small drive that's full of requests has no room to trade, and both would wait for ever.
      if make_room(edit network, :library(stop), request) is some(part) { erased.push(part) }
    }

    prove is_after_meetings(old network, network)
    move(edit network, vehicle, :library(stop), file)
  }

  (arriving, erased)
}

// If the school has no room for a request, the vehicle takes on a part that it was to take anyway.
// Erasing one would cost its book many days, since the town wouldn't know.
fn trade_for_room(edit network: Network, line: Line, stop: Place) {
  claim is_after_meetings(old network, network)

  drive = network.drive(:library(stop))
  if drive.room() >= request_size { return }
  part = drive.files.first_where(file => file is :part(_, _) and line.calls_at(file.destination()))
    else return
  move(edit network, :library(stop), :vehicle(line), part)
}

// Takes on the files that this vehicle can bring nearer. `ahead` has the stops that it will make
// before it's next here. Returns the parts that were erased to make room.
pub fn pick_up(
  edit network: Network,
  line: Line,
  stop: Place,
  ahead: [Place],
) -> ignorable List<Cargo> {
  claim is_after_meetings(old network, network)

  var erased = List<Cargo>()
  (school, vehicle) = (Carrier.library(stop), Carrier.vehicle(line))
  for file in copy network.drive(school).files {
    invariant is_after_meetings(old network, network)

    goal = file.destination()
    if drops_off(line, stop, goal) or not ahead.any(next => drops_off(line, next, goal)) {
      continue
    }

    if file is :request(request) and make_room(edit network, vehicle, request) is some(part) {
      erased.push(part)
    }

    // A school keeps its own request until the receipt comes, and sends it by every road.
    if file.errand().school == stop {
      network.apply(:hand(school, vehicle, file))
    } else {
      move(edit network, school, vehicle, file)
    }
  }

  erased
}

fn move(edit network: Network, from: Carrier, to: Carrier, file: Cargo) {
  claim is_after_meetings(old network, network)

  network.apply(:hand(from, to, file))
  if network.holds(to, file) { network.apply(:erase(from, file)) }
}

// Everyone at the stop gets the newest report of each place, and erases what's known to have
// arrived.
pub fn swap_news(edit network: Network, stop: Place) {
  claim is_after_meetings(old network, network)

  library = Carrier.library(stop)
  vehicles = Line.all
    .map(line => Carrier.vehicle(line))
    .filter(vehicle => network.position(vehicle) == :at(stop))
  network.apply(:write_report(stop))
  for about in Place.all {
    for vehicle in vehicles { network.apply(:pass_report(vehicle, library, about)) }
    for vehicle in vehicles { network.apply(:pass_report(library, vehicle, about)) }
  }

  for carrier in vehicles + [library] {
    invariant is_after_meetings(old network, network)

    for file in copy network.drive(carrier).files {
      if network.has_receipt(carrier, file) { network.apply(:erase(carrier, file)) }
    }
  }
}

// Erases a part if a request wouldn't otherwise fit, and returns it. The last one loaded was the
// least urgent.
pub fn make_room(edit network: Network, carrier: Carrier, request: Request) -> Cargo? {
  claim is_after_meetings(old network, network)

  drive = network.drive(carrier)
  if drive.room() >= request_size or drive.files.has(:request(request)) { return none }
  spare = try drive.files.last_where(file => file is :part(_, _))
  network.apply(:erase(carrier, spare))
  spare
}

// Erases all that the rules allow.
pub fn wipe(edit network: Network, carrier: Carrier) {
  claim is_after_meetings(old network, network)

  for file in copy network.drive(carrier).files { network.apply(:erase(carrier, file)) }
}

// The rest of this file defines the words that the claims above use.

// Meetings take no time, move no vehicle and change no drive's size, and they can't get at a part
// that isn't at a stop.
spec fn is_after_meetings(before: Network, after: Network) -> Bool {
  after.now == before.now
    and forgets_nothing(before, after)
    and have_same_sizes(before, after)
    and (every carrier: Carrier { after.position(carrier) == before.position(carrier) })
    and every file: Cargo {
      if is_out_of_reach(file, before) {
        after.has_arrived(file) == before.has_arrived(file) and every carrier: Carrier {
          before.holds(carrier, file) or not after.holds(carrier, file)
        }
      }
    }
}

spec fn is_out_of_reach(file: Cargo, network: Network) -> Bool {
  file is :part(_, _) and every carrier: Carrier {
    network.position(carrier) is :driving(_, _) or not network.holds(carrier, file)
  }
}
