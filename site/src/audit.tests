// Watches whole winters from outside, hour by hour. The network's proofs say what a step may do,
// and these checks say that the winter takes the steps that it should.
import random
import ./calendar { Hour, day, spring }
import ./cargo { Cargo, Request }
import ./catalog { Book }
import ./demand
import ./helpers { carriers, disturb }
import ./journal { Entry }
import ./knowledge
import ./network { Carrier, Network }
import ./policy { Policy }
import ./province { Line, Place, Road, town }
import ./setup { DriveSize, Setup }
import ./weather { Severity }
import ./winter { Winter }
import ./wording

// A plain model of the news: for each carrier, the hour at which its latest word left each place.
type Gossip { dates: Map<(Carrier, Place), Hour> = Map() }

fn Gossip.date(self, holder: Carrier, about: Place) -> Hour { @dates.get((holder, about)) else 0 }

fn Gossip.share(edit self, stop: Place, present: [Carrier], now: Hour) {
  for about in Place.all {
    latest = if about == stop { now } else { present.map(one => @date(one, about)).max() else 0 }
    for carrier in present { @dates[(carrier, about)] = latest }
  }
}

// Those at a stop talk whenever a vehicle comes or goes. Within an hour, the lines move in order.
fn Gossip.follow(edit self, before: Network, after: Network) {
  var positions = Map.of(carriers, carrier => (carrier, before.position(carrier)))
  for vehicle in Line.all.map(line => Carrier.vehicle(line)) {
    (from, to) = (before.position(vehicle), after.position(vehicle))
    if from == to { continue }
    :at(stop) = (if from is :at(_) { from } else { to }) else panic("It went from road to road.")
    positions[vehicle] = :at(stop)
    @share(stop, carriers.filter(carrier => positions.get(carrier) == :at(stop)), after.now)
    positions[vehicle] = to
  }
}

fn check_arrival(line: Line, stop: Place, before: Network, after: Network) {
  vehicle = Carrier.vehicle(line)
  for file in before.drive(vehicle).files {
    if file.destination() == stop { expect after.has_arrived(file) }

    // A file that's on its way isn't dropped, except in town or to make room for a request.
    is_kept = after.has_arrived(file) or carriers.any(carrier => after.holds(carrier, file))
    expect is_kept or stop == town or after.drive(:library(stop)).room() < 8
  }

  // A copy goes as soon as its receipt catches up with it.
  for carrier in [vehicle, :library(stop)] {
    expect not after.drive(carrier).files.any(file => after.has_receipt(carrier, file))
  }
}

fn check_departure(
  line: Line,
  stop: Place,
  road: Road,
  before: Network,
  world: Winter,
  events: [Entry],
) {
  (network, vehicle) = (world.network, Carrier.vehicle(line))
  expect line.roads().has(road) and not world.weather.is_shut(road, world.now())
  if stop == line.home() {
    expect (world.now() - line.first_hour) % (line.every_days * day) == 0
  }

  // It leaves town with just what the journal says.
  loads = events.filter_map(entry => {
    :loaded(loaded, plan) = entry.event else return none
    if loaded == line { plan.picks.map(pick => Cargo.part(pick.request, pick.index)) } else { none }
  })

  if stop == town { expect loads == [network.drive(vehicle).files] } else { expect loads == [] }

  // A vehicle that's heading for town takes each request that was waiting when the hour began.
  if network.position(vehicle) == :driving(road, town) {
    for file in before.drive(:library(stop)).files {
      expect file is :part(_, _) or network.holds(vehicle, file) or network.has_arrived(file)
    }
  }
}

type Sent { part: Cargo, line: Line, left: Hour }

// A plain model of what became of the parts that left town.
type Fates {
  sent: List<Sent> = [],  // She can't yet know these to be lost.
  refused_at: Map<Sent, Place> = Map(),
  blamed: Map<Cargo, Place> = Map(),  // The school that the next resend has to name.
}

fn Fates.on_the_way(self, part: Cargo, hour: Hour, policy: Policy) -> List<Sent> {
  @sent.filter(one => one.part == part and hour < one.left + policy.patience_days * day)
}

fn Fates.aboard(self, line: Line, part: Cargo) -> Sent? {
  @sent.last_where(one => one.line == line and one.part == part)
}

// Notes the parts that were to change to the Dune mail here, and found the school's drive full.
fn Fates.watch_stop(edit self, line: Line, stop: Place, after: Network) {
  if not Line.dune_mail.calls_at(stop) or after.drive(:library(stop)).room() >= 8 { return }
  for file in after.drive(:vehicle(line)).files {
    if file.destination() == :urgamal and @aboard(line, file) is some(one) {
      @refused_at[one] = stop
    }
  }
}

// Returns the parts that came back, and the school that turned each away.
fn Fates.come_home(
  edit self,
  line: Line,
  before: Network,
  after: Network,
  policy: Policy,
) -> Map<Cargo, Place> {
  var brought_back = Map<Cargo, Place>()
  for file in before.drive(:vehicle(line)).files {
    if after.has_receipt(:library(town), file) { continue }
    one = @aboard(line, file) else panic("It came home with a part that it never took.")
    school = @refused_at.get(one) else panic("No school was seen to turn this part away.")
    brought_back[file] = school
    _ = @blamed.swap_remove(file)
    if @on_the_way(file, after.now, policy).all(other => other == one) { @blamed[file] = school }
  }

  @sent.retain(
    one => one.line != line
      or not (line.calls_at(one.part.destination()) or before.holds(:vehicle(line), one.part))
  )

  brought_back
}

fn Fates.check_resends(
  edit self,
  events: [Entry],
  before: Network,
  after: Network,
  policy: Policy,
) {
  for entry in events {
    match entry.event {
      :came_home(line, _, brought_back) => {
        expect before.position(:vehicle(line)) != :at(town)
          and after.position(:vehicle(line)) == :at(town)
        expect brought_back == @come_home(line, before, after, policy)
      }
      :loaded(line, plan) => for pick in plan.picks {
        part = Cargo.part(pick.request, pick.index)
        expect @on_the_way(part, entry.hour, policy).map(one => one.line)
          == if pick.reason is :second_copy(first, _) { [first] } else { List<Line>() }
        why = match @blamed.swap_remove(part) {
          some(school) => "Sent again, since {school.label} had no room for it."
          none => "Sent again, since no receipt came."
        }

        if pick.reason is not :first_copy | :second_copy(_, _) {
          expect wording.why(pick.reason) == why
        }

        @sent.push(Sent { part, line, left: entry.hour })
      }
      else => {}
    }
  }
}

// The journal's counts of new requests, and of copies that receipts let a school erase.
fn check_counts(events: [Entry], before: Network, after: Network) {
  expect events.sum(entry => if entry.event is :came_home(_, count, _) { count } else { 0 })
    == after.shelf(town).arrivals.size - before.shelf(town).arrivals.size
  for school in Place.all {
    cleared = events.sum(entry => if entry.place == school and entry.event is :cleared(count) {
      count
    } else {
      0
    })

    expect cleared == before.drive(:library(school)).files
      .count(file => after.has_receipt(:library(school), file))
  }
}

fn last_arrival(network: Network, request: Request) -> Hour? {
  var hours = List<Hour>()
  for index in 0..request.book.parts {
    hours.push(try network.shelf(request.school).arrivals.get(:part(request, index)))
  }

  hours.max()
}

test "at every hour, files and news have gone as far as the vehicles could take them" {
  set_time_limit(120s)
  (severity, drives) = (each(Severity.mild, :hard, :dzud), each(DriveSize.small, :medium, :large))
  do_sizes_change = each(false, true)
  seed = 3 * Int(severity) + Int(drives)
  var world = Winter(Setup { seed, severity, drives }), gossip = Gossip {}, policy = Policy {}
  var rng = random.new(seed), fates = Fates {}
  for hour in 1..=spring {
    (before, entry_count) = (copy world.network, world.journal.entries.size)
    world.run_until(hour, policy)
    (after, events) = (world.network, world.journal.entries[entry_count..])
    expect events.all(entry => entry.hour == hour)
    expect after.requests[before.requests.size..].all(request => request.asked == hour)

    fates.check_resends(events, before, after, policy)
    check_counts(events, before, after)

    gossip.follow(before, after)
    known = knowledge.in_town(after)
    expect Place.all.all(place => known.news_from(place) == gossip.date(:library(town), place))
    for line in Line.all {
      match (before.position(:vehicle(line)), after.position(:vehicle(line))) {
        (:driving(_, _), :at(stop)) => {
          check_arrival(line, stop, before, after)
          fates.watch_stop(line, stop, after)
        }
        (:at(stop), :driving(road, _)) => check_departure(line, stop, road, before, world, events)
        else => {}
      }
    }

    disturb(edit world, edit policy, edit rng, do_sizes_change: do_sizes_change)
  }

  expect world.network.requests.map(request => Request { ..request, lesson: none })
    == demand.wishes(seed)

  // The journal announces each book once, in the hour that its last part came.
  announced = world.journal.entries.filter_map(entry => {
    :became_readable(request) = entry.event else return none
    (request.id, entry.hour)
  })

  readable = world.network.requests.filter_map(
    request => (request.id, try last_arrival(world.network, request))
  )

  expect readable.size > 20 and announced.sorted() == readable.sorted()
}

// Whether a vehicle from town calls here, so that a request has no need to ride any further.
fn is_served_from_town(stop: Place) -> Bool {
  Line.all.any(line => line.calls_at(stop) and line.calls_at(town))
}

test "however full the drives are, no request misses a vehicle to town or is carried away from one" {
  set_time_limit(120s)
  var tight_changes = 0
  for seed in 0..6 {
    setup = Setup { seed, severity: Severity.all[seed % 3], drives: DriveSize.all[seed / 2] }
    var world = Winter(setup), rng = random.new(seed)
    for hour in 1..=50 * day {
      // Urgamal asks for more than usual, which keeps the drives on its way full of parts.
      if rng.below(day) == 0 {
        world.meddle(:wish(:urgamal, Book.all[rng.below(Book.all.size)]))
      }

      before = copy world.network
      world.run_until(hour, Policy {})
      for line in Line.all {
        (vehicle, after) = (Carrier.vehicle(line), world.network)
        match (before.position(vehicle), after.position(vehicle)) {
          (:at(stop), :driving(_, next)) if next == town => {
            here = carriers.filter(carrier => before.position(carrier) == :at(stop))
            for file in here.flat_map(carrier => requests_on(before, carrier)) {
              expect after.holds(vehicle, file) or after.has_arrived(file)
            }
          }
          (:at(stop), :driving(_, _)) if is_served_from_town(stop) and not line.calls_at(town) => {
            expect requests_on(after, vehicle) == []
          }
          (:driving(_, _), :at(stop)) if not line.calls_at(town) => {
            if requests_on(before, vehicle).size > before.drive(:library(stop)).room() {
              tight_changes += 1
            }
          }
          else => {}
        }
      }
    }
  }

  expect tight_changes >= 3
}

fn requests_on(network: Network, carrier: Carrier) -> List<Cargo> {
  network.drive(carrier).files.filter(file => file is :request(_))
}
