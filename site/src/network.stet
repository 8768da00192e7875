// Where every carrier, file and receipt is, and what time it is. `Network.apply` is the only way to
// change any of it, so the rules here hold whatever the dispatcher, the drivers or the page may
// try.
import ./calendar { Hour }
import ./cargo { Cargo, Request }
import ./drive { Drive }
import ./province { Line, Place, Road, town }
import ./shelf { Shelf }

const library_megabytes = 64

pub type Carrier = library(Place) | vehicle(Line)
pub type Position = at(Place) | driving(road: Road, to: Place)

// A dated copy of a library's shelf list. Each file on it is a receipt.
pub data Report { written: Hour, receipts: Frozen<Shelf> }

pub type Step =
  | tick  // An hour passes.
  | depart(line: Line, road: Road)
  | arrive(Line)
  | ask(Request)                                    // A school writes a request on its own drive.
  | load(line: Line, request: Request, index: Int)  // The town copies a part from its originals.
  | hand(from: Carrier, to: Carrier, file: Cargo)
  | deliver(from: Carrier, file: Cargo)
  | write_report(Place)
  | pass_report(from: Carrier, to: Carrier, about: Place)
  | erase(from: Carrier, file: Cargo)
  | resize(carrier: Carrier, megabytes: Size)

const place_count = Place.all.size
const carrier_count = Place.all.size + Line.all.size

fn Carrier.slot(self) -> Int {
  match self {
    :library(place) => Int(place)
    :vehicle(line) => place_count + Int(line)
  }
}

spec fn carrier_in(slot: Int) -> Carrier {
  if slot < place_count {
    :library(Place.all[slot])
  } else {
    :vehicle(Line.all[slot - place_count])
  }
}

pub type Network {
  pub readonly now: Hour = 0,
  positions: List<Position>,
  drives: List<Drive>,
  reports: List<List<Report>>,
  shelves: List<Frozen<Shelf>>,
  pub readonly requests: List<Request>,
}
  claim @positions.size == carrier_count and @drives.size == carrier_count
  claim @reports.size == carrier_count and @shelves.size == place_count
  claim every slot in 0..carrier_count { @reports[slot].size == place_count }
  claim every place: Place { @position(:library(place)) == :at(place) }
  // No request is ever lost. It has reached town, or else some drive still holds it.
  claim every request in @requests {
    @has_arrived(:request(request)) or @drives.any(drive => drive.files.has(:request(request)))
  }
  // No file is made up, and none arrives before it was asked for, or in the future.
  claim every request in @requests { request.asked <= @now }
  claim every slot in 0..carrier_count {
    every file: Cargo { not @drives[slot].files.has(file) or @is_genuine(file) }
  }
  claim every place in 0..place_count {
    every file: Cargo {
      if @shelves[place].arrivals.get(file) is some(hour) {
        @is_genuine(file)
          and Int(file.destination()) == place
          and file.errand().asked <= hour <= @now
      }
    }
  }
  // News may be old, but it's never wrong.
  claim every slot in 0..carrier_count {
    every place in 0..place_count {
      @reports[slot][place].is_true_of(@shelves[place].value, @now)
    }
  }
  // A place's reports are copies of one growing list, so the longer of two has all that the other
  // has.
  claim every slot in 0..carrier_count {
    every place in 0..place_count {
      is_early_copy(@reports[slot][place].receipts.value, @shelves[place].value)
        and every other in 0..carrier_count {
          are_of_one_list(@reports[slot][place], @reports[other][place])
        }
    }
  }

// Whether the town has been asked for this book, and the book has such a part.
spec fn Network.is_wanted(self, request: Request, index: Int) -> Bool {
  @shelf(town).has(:request(request)) and 0 <= index < request.book.parts
}

spec fn Network.is_genuine(self, file: Cargo) -> Bool {
  @requests.has(file.errand()) and if file is :part(request, index) { @is_wanted(request, index) }
}

// Whether this is what the shelf held at some moment of the hour that's on the report.
spec fn Report.is_true_of(self, shelf: Shelf, now: Hour) -> Bool {
  0 <= @written <= now and every file: Cargo {
    match @receipts.arrivals.get(file) {
      some(hour) => hour <= @written and shelf.arrivals.get(file) == hour
      none => (shelf.arrivals.get(file) else now) >= @written
    }
  }
}

spec fn is_within(first: Shelf, second: Shelf) -> Bool {
  every file: Cargo { not first.has(file) or second.has(file) }
}

spec fn is_early_copy(early: Shelf, late: Shelf) -> Bool {
  is_within(early, late)
    and early.arrivals.size <= late.arrivals.size
    and (early.arrivals.size == late.arrivals.size) == is_within(late, early)
}

spec fn are_of_one_list(first: Report, second: Report) -> Bool {
  is_early_copy(first.receipts.value, second.receipts.value)
    or is_early_copy(second.receipts.value, first.receipts.value)
}

pub fn Network.new(vehicle_megabytes: Size) -> Network {
  claim result.now == 0 and result.requests == []
  claim every carrier: Carrier { result.drive(carrier).files == [] }
  claim every place: Place {
    result.position(:library(place)) == :at(place)
      and result.drive(:library(place)).capacity == 64
      and every file: Cargo { not result.shelf(place).has(file) }
  }

  claim every line: Line {
    result.position(:vehicle(line)) == :at(line.home())
      and result.drive(:vehicle(line)).capacity == vehicle_megabytes
  }

  blank = Report { written: 0, receipts: Frozen.of(Shelf()) }
  libraries = Place.all.map(place => Position.at(place))
  vehicles = Line.all.map(line => Position.at(line.home()))
  Network {
    positions: libraries + vehicles,
    drives: List.filled(libraries.size, Drive(library_megabytes))
      + List.filled(vehicles.size, Drive(vehicle_megabytes)),
    reports: List.filled(carrier_count, List.filled(place_count, blank)),
    shelves: List.filled(place_count, blank.receipts),
    requests: [],
  }
}

pub fn Network.position(self, carrier: Carrier) -> Position { @positions[carrier.slot()] }

pub fn Network.drive(self, carrier: Carrier) -> read Drive { @drives[carrier.slot()] }

pub fn Network.shelf(self, place: Place) -> read Shelf { @shelves[Int(place)].value }

// The latest that a carrier has heard about a place.
pub fn Network.report(self, holder: Carrier, about: Place) -> read Report {
  @reports[holder.slot()][Int(about)]
}

// The report that a library would write now.
pub fn Network.fresh_report(self, place: Place) -> Report {
  Report { written: @now, receipts: @shelves[Int(place)] }
}

pub fn Network.holds(self, carrier: Carrier, file: Cargo) -> Bool {
  @drive(carrier).files.has(file)
}

pub fn Network.has_arrived(self, file: Cargo) -> Bool { @shelf(file.destination()).has(file) }

pub fn Network.has_receipt(self, holder: Carrier, file: Cargo) -> Bool {
  claim if result { @has_arrived(file) }

  @report(holder, file.destination()).receipts.has(file)
}

fn is_same_stop(first: Position, second: Position) -> Bool { first is :at(_) and first == second }

fn Network.are_together(self, first: Carrier, second: Carrier) -> Bool {
  is_same_stop(@position(first), @position(second))
}

// A carrier can't see who else has a request, so it needs evidence on the spot: the town's receipt,
// or another copy at the same stop. A part can always go, since the town keeps the original.
pub fn Network.may_erase(self, carrier: Carrier, file: Cargo) -> Bool {
  claim result == @is_spare(carrier, file)

  if file is :part(_, _) or @has_receipt(carrier, file) { return true }
  for slot in 0..carrier_count {
    prove carrier_in(slot).slot() == slot
    is_beside = slot != carrier.slot() and is_same_stop(@positions[slot], @position(carrier))
    if is_beside and @drives[slot].files.has(file) { return true }
  }

  false
}

spec fn Network.meet(self, first: Carrier, second: Carrier) -> Bool {
  any place: Place {
    @position(first) == :at(place) and @position(second) == :at(place)
  }
}

spec fn is_one_move(from: Position, to: Position) -> Bool {
  match (from, to) {
    (:at(start), :driving(road, end)) =>
      (start, end) == (road.from, road.to) or (start, end) == (road.to, road.from)
    (:driving(_, end), :at(place)) => place == end
    else => false
  }
}

spec fn Network.can_take(self, carrier: Carrier, file: Cargo) -> Bool {
  not @holds(carrier, file) and file.megabytes() <= @drive(carrier).room()
}

spec fn Network.is_spare(self, carrier: Carrier, file: Cargo) -> Bool {
  file is :part(_, _) or @report(carrier, town).receipts.has(file) or any other: Carrier {
    other != carrier and @meet(carrier, other) and @holds(other, file)
  }
}

// Whether this report is dated later than the other, or has a receipt that the other lacks.
spec fn Report.adds_to(self, other: Report) -> Bool {
  @written > other.written
    or any file: Cargo { @receipts.has(file) and not other.receipts.has(file) }
}

spec fn Network.allows(self, step: Step) -> Bool {
  match step {
    :tick | :write_report(_) => true
    :depart(line, road) =>
      @position(:vehicle(line)) == :at(road.from) or @position(:vehicle(line)) == :at(road.to)
    :arrive(line) => @position(:vehicle(line)) is :driving(_, _)
    :ask(request) =>
      request.asked <= @now and @can_take(:library(request.school), :request(request))
    :load(line, request, index) => @meet(:vehicle(line), :library(town))
      and @is_wanted(request, index)
      and @can_take(:vehicle(line), :part(request, index))
    :hand(from, to, file) => @meet(from, to) and @holds(from, file) and @can_take(to, file)
    :deliver(from, file) => @meet(from, :library(file.destination())) and @holds(from, file)
    :pass_report(from, to, about) =>
      @meet(from, to) and @report(from, about).adds_to(@report(to, about))
    :erase(from, file) => @holds(from, file) and @is_spare(from, file)
    :resize(carrier, megabytes) => @drive(carrier).used() <= megabytes
  }
}

// Each file keeps its time of arrival, the town's news gets no older, and it loses no receipt.
pub spec fn forgets_nothing(before: Network, after: Network) -> Bool {
  before.now <= after.now and every place: Place {
    (early, late) = (before.report(:library(town), place), after.report(:library(town), place))
    only_adds(before.shelf(place).arrivals, after.shelf(place).arrivals, before.now)
      and early.written <= late.written
      and every file: Cargo { late.receipts.has(file) or not early.receipts.has(file) }
  }
}

// Each file keeps its hour, and a new one has none before `since`.
pub spec fn only_adds(before: Map<Cargo, Hour>, after: Map<Cargo, Hour>, since: Hour) -> Bool {
  every file: Cargo {
    match before.get(file) {
      some(hour) => after.get(file) == hour
      none => (after.get(file) else since) >= since
    }
  }
}

pub spec fn have_same_sizes(before: Network, after: Network) -> Bool {
  every carrier: Carrier {
    after.drive(carrier).capacity == before.drive(carrier).capacity
  }
}

// This drive has the new size, and the same files in the same order. All else is as it was.
pub spec fn is_after_resizing(
  before: Network,
  after: Network,
  carrier: Carrier,
  megabytes: Size,
) -> Bool {
  after.drive(carrier).capacity == megabytes
    and after.drive(carrier).files == before.drive(carrier).files
    and (every other: Carrier {
      other == carrier or identical(after.drive(other), before.drive(other))
    })
    and after.now == before.now
    and identical(after.positions, before.positions)
    and identical(after.reports, before.reports)
    and identical(after.shelves, before.shelves)
    and identical(after.requests, before.requests)
}

// Takes the step if the rules allow it, and returns whether they did.
pub fn Network.apply(edit self, step: Step) -> ignorable Bool {
  spec before = old self
  claim result or identical(self, before)

  // The rules aren't kept by refusing everything.
  claim result == before.allows(step)

  // A drive only gains a file from a carrier that it's meeting, or a part from the town's
  // originals.
  claim every carrier: Carrier {
    every file: Cargo {
      if @holds(carrier, file) and not before.holds(carrier, file) {
        match step {
          :ask(request) => file == :request(request) and carrier == :library(request.school)
          :load(line, request, index) => (carrier, file) == (:vehicle(line), :part(request, index))
            and before.meet(carrier, :library(town))
          :hand(giver, taker, handed) => (carrier, file) == (taker, handed)
            and before.holds(giver, file)
            and before.meet(carrier, giver)
          else => false
        }
      }
    }
  }

  // The same goes for a shelf, and what's on a shelf stays there.
  claim every place: Place {
    every file: Cargo {
      if @shelf(place).has(file) != before.shelf(place).has(file) {
        step is :deliver(giver, delivered)
          and file == delivered
          and before.holds(giver, file)
          and before.meet(giver, :library(place))
          and place == file.destination()
          and @shelf(place).has(file)
      }
    }
  }

  // Receipts are written by the library that they're about, and only spread at meetings.
  claim every holder: Carrier {
    every about: Place {
      identical(@report(holder, about), before.report(holder, about)) or match step {
        :write_report(place) => (holder, about) == (:library(place), place)
        :pass_report(giver, taker, place) => (holder, about) == (taker, place)
          and before.meet(holder, giver)
          and identical(@report(holder, about), before.report(giver, about))
        else => false
      }
    }
  }

  // Nobody's news gets older, and nobody loses a receipt.
  claim every holder: Carrier {
    every about: Place {
      not before.report(holder, about).adds_to(@report(holder, about))
    }
  }

  // A file's time is the hour of its first delivery.
  claim every place: Place {
    every file: Cargo {
      if @shelf(place).arrivals.get(file) is some(hour) {
        hour == (before.shelf(place).arrivals.get(file) else @now)
      }
    }
  }

  // A file only leaves a drive by being erased.
  claim every carrier: Carrier {
    every file: Cargo {
      if before.holds(carrier, file) and not @holds(carrier, file) { step == :erase(carrier, file) }
    }
  }

  // No drive grows to fit more. Only a change of size alters one, and that alters nothing else.
  claim if result and step is :resize(carrier, megabytes) {
    is_after_resizing(before, self, carrier, megabytes)
  } else {
    have_same_sizes(before, self)
  }

  // Libraries stay put, and a vehicle gets from place to place only by a road between the two.
  claim every carrier: Carrier {
    @position(carrier) == before.position(carrier)
      or (step is :depart(line, _) | :arrive(line)
        and carrier == :vehicle(line)
        and is_one_move(before.position(carrier), @position(carrier)))
  }

  // A step that's taken does its job.
  claim not result or match step {
    :tick => true
    :depart(line, road) => @position(:vehicle(line)) is :driving(driven, _) and driven == road
    :arrive(line) => @position(:vehicle(line)) is :at(_)
    :ask(request) => @holds(:library(request.school), :request(request))
    :load(line, request, index) => @holds(:vehicle(line), :part(request, index))
    :hand(_, to, file) => @holds(to, file)
    :deliver(_, file) => @has_arrived(file)
    :write_report(place) => @report(:library(place), place).written == @now
      and identical(@report(:library(place), place).receipts.value, @shelf(place))
    :pass_report(from, to, about) => identical(@report(to, about), before.report(from, about))
    :erase(from, file) => not @holds(from, file)
    :resize(carrier, megabytes) => @drive(carrier).capacity == megabytes
  }

  // A request that was accepted stays among those that mustn't be lost.
  claim @requests
    == if result and step is :ask(request) { before.requests + [request] } else { before.requests }

  claim forgets_nothing(before, self)

  // Time only goes forward, an hour at a time.
  claim @now == before.now + if step == :tick { 1 } else { 0 }

  match step {
    :tick => @tick()
    :depart(line, road) => @depart(line, road)
    :arrive(line) => @arrive(line)
    :ask(request) => @ask(request)
    :load(line, request, index) => @load(line, request, index)
    :hand(from, to, file) => @hand(from, to, file)
    :deliver(from, file) => @deliver(from, file)
    :write_report(place) => @write_report(place)
    :pass_report(from, to, about) => @pass_report(from, to, about)
    :erase(from, file) => @erase(from, file)
    :resize(carrier, megabytes) => @drives[carrier.slot()].resize(megabytes)
  }
}

fn Network.tick(edit self) -> Bool {
  @now += 1
  true
}

fn Network.depart(edit self, line: Line, road: Road) -> Bool {
  :at(place) = @position(:vehicle(line)) else return false
  if place != road.from and place != road.to { return false }
  far_end = if place == road.from { road.to } else { road.from }
  @positions[Carrier.vehicle(line).slot()] = :driving(road, far_end)
  true
}

fn Network.arrive(edit self, line: Line) -> Bool {
  :driving(_, place) = @position(:vehicle(line)) else return false
  @positions[Carrier.vehicle(line).slot()] = :at(place)
  true
}

fn Network.ask(edit self, request: Request) -> Bool {
  if request.asked > @now { return false }
  if not @drives[Carrier.library(request.school).slot()].add(:request(request)) { return false }
  @requests.push(request)
  true
}

fn Network.load(edit self, line: Line, request: Request, index: Int) -> Bool {
  if not @are_together(:vehicle(line), :library(town)) { return false }
  if not @has_arrived(:request(request)) or not (0 <= index < request.book.parts) { return false }
  @drives[Carrier.vehicle(line).slot()].add(:part(request, index))
}

fn Network.hand(edit self, from: Carrier, to: Carrier, file: Cargo) -> Bool {
  if not @are_together(from, to) or not @holds(from, file) { return false }
  @drives[to.slot()].add(file)
}

fn Network.deliver(edit self, from: Carrier, file: Cargo) -> Bool {
  place = file.destination()
  if not @are_together(from, :library(place)) or not @holds(from, file) { return false }
  @shelves[Int(place)] = Frozen.of(@shelf(place).adding(file, @now))
  true
}

fn Network.write_report(edit self, place: Place) -> Bool {
  @reports[Carrier.library(place).slot()][Int(place)] = @fresh_report(place)
  true
}

fn Network.pass_report(edit self, from: Carrier, to: Carrier, about: Place) -> Bool {
  report = @report(from, about)
  if not @are_together(from, to) or not report.is_newer_than(@report(to, about)) { return false }

  // A later date, or a longer list, means that no receipt is lost.
  prove is_within(@report(to, about).receipts.value, report.receipts.value)
  @reports[to.slot()][Int(about)] = report
  true
}

// A library may write twice in one hour, and its shelf only grows.
fn Report.is_newer_than(self, other: Report) -> Bool {
  (@written, @receipts.arrivals.size) > (other.written, other.receipts.arrivals.size)
}

fn Network.erase(edit self, from: Carrier, file: Cargo) -> Bool {
  if not @holds(from, file) or not @may_erase(from, file) { return false }
  @drives[from.slot()].erase(file)
  true
}
