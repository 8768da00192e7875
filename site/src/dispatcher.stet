// Chooses what each vehicle takes out of town. It's never given the network, so it can only go by
// the reports that have reached town, its own ledger and the radio.
import ./calendar { Hour, day }
import ./cargo { Cargo, Request, part_size }
import ./knowledge { Knowledge }
import ./policy { Policy }
import ./province { Line, Place }
import ./second_copy { Estimate, estimate, hours_saved }
import ./weather { Forecast }

pub data Shipment { line: Line, left: Hour }

pub type Dispatcher {
  // This has a key for every part that was ever sent, and the copies that may be on their way.
  ledger: Map<Cargo, List<Shipment>>,

  // The parts that rode back while no other copy was on its way, and haven't been sent since. Each
  // has the school that had no room for it.
  turned_back: Map<Cargo, Place> = Map(),

  // When each part first left town, whatever became of that copy.
  pub readonly first_left: Map<Cargo, Hour> = Map(),
}

pub data Departure { line: Line, hour: Hour, free_megabytes: Size, forecast: Forecast }

pub type Reason =
  | first_copy
  | no_receipt
  | no_room(school: Place)
  | second_copy(backs_up: Line, hours_saved: Int)

pub data Pick { request: Request, index: Int, reason: Reason }

pub data Plan {
  picks: List<Pick>,
  left_behind: Int,  // These parts were wanted, but didn't fit.
  not_worth_copying: Int,
}

pub fn Dispatcher.new() -> Dispatcher { Dispatcher { ledger: Map() } }

pub fn Pick.file(self) -> Cargo { :part(@request, @index) }

pub fn Dispatcher.plan(self, departure: Departure, known: Knowledge, policy: Policy) -> Plan {
  spec facts = Facts { dispatcher: self, departure, known, policy }
  claim result.picks.size * part_size <= departure.free_megabytes

  // Nothing is left behind while there's room for it.
  claim result.left_behind == 0 or (result.picks.size + 1) * part_size > departure.free_megabytes

  // Every part that goes is one that a school is waiting for, as far as the town knows.
  claim every pick in result.picks { known.requests.has(pick.request) and facts.justifies(pick) }

  // A second copy only goes if the coordinator's settings allow it.
  claim every pick in result.picks {
    if pick.reason is :second_copy(_, saved) {
      policy.copies == :always
        or (policy.copies == :worthwhile and saved >= policy.least_hours_saved)
    }
  }

  // A needed part only waits if the plan says that the drive is full, and then no part with a later
  // turn goes.
  claim every request in known.requests {
    facts.is_served(request, result.picks)
      or (result.left_behind > 0 and every pick in result.picks {
        policy.turn(pick.request, departure.hour) <= policy.turn(request, departure.hour)
      })
  }

  // Each needed part is counted, as aboard or as left behind. Any others are second copies.
  spec needed = known.requests.sum(request => facts.needed_count(request))
  claim result.left_behind >= 0 and only_copies(result.picks) + result.left_behind >= needed
  claim policy.copies != :single or result.picks.size + result.left_behind == needed

  fill(@queue(departure, known, policy), departure, policy)
}

// Plans a load that may be days ahead. The other lines that are expected to leave first take their
// parts first, and within an hour the lines go in order.
pub fn Dispatcher.plan_in_turn(
  self,
  departure: Departure,
  expected: [Departure?],
  known: Knowledge,
  policy: Policy,
) -> Plan {
  earlier = expected
    .filter_map(other => other)
    .filter(other => other.line != departure.line and other.order() < departure.order())

  // A load that's leaving now has nothing before it, and needs no copy of the ledger.
  if earlier.is_empty() { return @plan(departure, known, policy) }
  var later = self
  for other in earlier.sorted_by(other => other.order()) {
    for pick in later.plan(other, known, policy).picks {
      later.note_sent(pick.file(), other.line, other.hour)
    }
  }

  later.plan(departure, known, policy)
}

fn Departure.order(self) -> (Hour, Int) { (@hour, Int(@line)) }

// Lists all that this vehicle could usefully take, with the most urgent first.
fn Dispatcher.queue(self, departure: Departure, known: Knowledge, policy: Policy) -> List<Pick> {
  spec facts = Facts { dispatcher: self, departure, known, policy }
  claim is_in_turn(result, departure.hour, policy)
  claim every pick in result { known.requests.has(pick.request) and facts.justifies(pick) }
  claim every request in known.requests { facts.is_served(request, result) }
  claim only_copies(result) == known.requests.sum(request => facts.needed_count(request))

  requests = known.requests.sorted_by(request => policy.turn(request, departure.hour))
  var picks = List<Pick>()
  for at, request in requests {
    invariant is_in_turn(picks, departure.hour, policy)
    invariant every pick in picks {
      every later in at..requests.size {
        policy.turn(pick.request, departure.hour) <= policy.turn(requests[later], departure.hour)
      }
    }

    invariant every pick in picks { known.requests.has(pick.request) and facts.justifies(pick) }
    invariant every done in requests[..at] { facts.is_served(done, picks) }
    invariant only_copies(picks) == requests[..at].sum(done => facts.needed_count(done))

    picks.append(@options(request, departure, known, policy))
  }

  picks
}

// Takes as many of the options as are wanted and fit.
fn fill(options: [Pick], departure: Departure, policy: Policy) -> Plan {
  proved require is_in_turn(options, departure.hour, policy)
  spec declined = options.count(pick => pick.standing(departure.line, policy) == :declined)
  claim result.not_worth_copying == declined
  claim result.picks.size == min(options.size - declined, departure.free_megabytes / part_size)
  claim result.picks.size + result.left_behind + declined == options.size
  claim only_copies(result.picks) + result.left_behind >= only_copies(options)
  claim policy.copies != :single or result.picks.size + result.left_behind == only_copies(options)
  claim every pick in result.picks {
    options.has(pick) and pick.standing(departure.line, policy) != :declined
  }

  claim every option in options {
    if option.is_only_copy() and not result.picks.has(option) {
      result.left_behind > 0 and every pick in result.picks {
        policy.turn(pick.request, departure.hour) <= policy.turn(option.request, departure.hour)
      }
    }
  }

  in_turn = options.filter(pick => pick.standing(departure.line, policy) == :in_turn)
  wanted = in_turn + options.filter(pick => pick.standing(departure.line, policy) == :spare_room)
  fitting = min(wanted.size, departure.free_megabytes / part_size)
  Plan {
    picks: wanted[..fitting],
    left_behind: wanted.size - fitting,
    not_worth_copying: options.size - wanted.size,
  }
}

type Standing = in_turn | spare_room | declined

// A second copy on a full drive leaves another part waiting for the line's next trip. Unless it
// saves more than that wait, it only gets room that nothing else wants.
fn Pick.standing(self, line: Line, policy: Policy) -> Standing {
  :second_copy(_, saved) = @reason else return :in_turn
  match policy.copies {
    :single => :declined
    :always => :in_turn
    :worthwhile if saved < policy.least_hours_saved => :declined
    :worthwhile if saved > line.every_days * day or policy.is_rushed(@request) => :in_turn
    :worthwhile => :spare_room
  }
}

// Lists the parts of one book that this vehicle could usefully take.
fn Dispatcher.options(
  self,
  request: Request,
  departure: Departure,
  known: Knowledge,
  policy: Policy,
) -> List<Pick> {
  spec facts = Facts { dispatcher: self, departure, known, policy }
  claim every pick in result { pick.request == request and facts.justifies(pick) }
  claim facts.is_served(request, result) and only_copies(result) == facts.needed_count(request)

  if known.readable_since(request) is not none { return [] }
  this_way =
    estimate(departure.line, departure.hour, request.school, departure.forecast) else return []

  var picks = List<Pick>()
  for index, part in request.parts() {
    invariant only_copies(picks)
      == range_list(0, index).count(done => facts.is_needed(request, done))
    invariant every done in 0..index {
      not facts.is_needed(request, done) or has_only_copy(picks, request, done)
    }

    if known.has_arrived(part) { continue }
    reason = @reason_to_send(part, departure, this_way, policy) else continue
    picks.push(Pick { request, index, reason })
  }

  picks
}

fn Dispatcher.reason_to_send(
  self,
  part: Cargo,
  departure: Departure,
  this_way: Estimate,
  policy: Policy,
) -> Reason? {
  spec copies = @on_the_way(part, departure.hour, policy)
  claim if result is some(reason) {
    @is_true_reason(reason, part, departure, policy)
  } else {
    not copies.is_empty()
  }

  shipments = @ledger.get(part) else return :first_copy
  match shipments.filter(shipment => shipment.is_hoped_for(departure.hour, policy)) {
    [] => if @turned_back.get(part) is some(school) { :no_room(school) } else { :no_receipt }
    [first] if first.line != departure.line => {
      first_way = try estimate(first.line, first.left, part.destination(), departure.forecast)
      :second_copy(first.line, hours_saved(first_way, this_way))
    }
    else => none
  }
}

fn Shipment.is_hoped_for(self, hour: Hour, policy: Policy) -> Bool {
  hour - @left < policy.patience_days * day
}

pub fn Dispatcher.copies_on_the_way(
  self,
  part: Cargo,
  now: Hour,
  policy: Policy,
) -> List<Shipment> {
  claim result == @on_the_way(part, now, policy)

  (@ledger.get(part) else []).filter(shipment => shipment.is_hoped_for(now, policy))
}

pub fn Dispatcher.note_sent(edit self, part: Cargo, line: Line, now: Hour) {
  claim every file: Cargo {
    @turned_back.get(file) == if file == part { none } else { old @turned_back.get(file) }
  }

  claim every file: Cargo {
    @first_left.get(file)
      == if file == part {
        some(old @first_left.get(file) else now)
      } else {
        old @first_left.get(file)
      }
  }

  _ = @turned_back.swap_remove(part)
  if not @first_left.has(part) { @first_left[part] = now }
  @ledger.get_or_insert(part, []).push(Shipment { line, left: now })
}

// A vehicle comes home with receipts from all of its stops, so a part that it was to deliver itself
// has either been confirmed or been erased on the way. `brought_back` has those that are still
// aboard, each with the school that had no room for it.
pub fn Dispatcher.note_return(
  edit self,
  line: Line,
  brought_back: Map<Cargo, Place>,
  now: Hour,
  policy: Policy,
) {
  claim identical(@first_left, old @first_left)

  // A school is only blamed for a part that came back, while no other copy was on its way.
  claim every part: Cargo {
    @turned_back.get(part) == match brought_back.get(part) {
      some(school) => if old @has_other_copy(part, line, now, policy) { none } else { school }
      none => old @turned_back.get(part)
    }
  }

  for part, school in brought_back {
    if @has_other_copy(part, line, now, policy) {
      _ = @turned_back.swap_remove(part)
    } else {
      @turned_back[part] = school
    }
  }

  for part, edit shipments in @ledger {
    if line.calls_at(part.destination()) or brought_back.has(part) {
      shipments.retain(shipment => shipment.line != line)
    }
  }
}

// Whether a copy is on its way, besides the one that this line took last.
fn Dispatcher.has_other_copy(self, part: Cargo, line: Line, now: Hour, policy: Policy) -> Bool {
  spec last = (@ledger.get(part) else []).last_where(shipment => shipment.line == line)
  claim result == any other in @on_the_way(part, now, policy) { other != last }

  shipments = @ledger.get(part) else return false
  aboard = shipments.last_where(shipment => shipment.line == line)
  shipments.any(shipment => shipment != aboard and shipment.is_hoped_for(now, policy))
}

// The rest of this file defines the words that the claims above use.

spec data Facts { dispatcher: Dispatcher, departure: Departure, known: Knowledge, policy: Policy }

// The copies of a part that may still arrive, going by the ledger.
spec fn Dispatcher.on_the_way(self, part: Cargo, hour: Hour, policy: Policy) -> [Shipment] {
  (@ledger.get(part) else []).filter(shipment => hour - shipment.left < policy.patience_days * day)
}

// A part goes beside a copy that's on its way only as a second copy, and by another line.
spec fn Dispatcher.is_true_reason(
  self,
  reason: Reason,
  part: Cargo,
  departure: Departure,
  policy: Policy,
) -> Bool {
  copies = @on_the_way(part, departure.hour, policy)
  match reason {
    :first_copy => not @ledger.has(part)
    :no_receipt => @ledger.has(part) and copies.is_empty() and not @turned_back.has(part)
    :no_room(school) => @ledger.has(part) and copies.is_empty() and @turned_back.get(part) == school
    :second_copy(line, _) => copies.size == 1 and copies[0].line == line and line != departure.line
  }
}

// Whether the town has no receipt for this part of the book, and the vehicle goes the right way.
spec fn Facts.could_help(self, request: Request, index: Int) -> Bool {
  0 <= index < request.book.parts
    and not @known.has_arrived(:part(request, index))
    and estimate(@departure.line, @departure.hour, request.school, @departure.forecast) is not none
}

spec fn Facts.justifies(self, pick: Pick) -> Bool {
  @could_help(pick.request, pick.index)
    and @dispatcher.is_true_reason(
      pick.reason,
      :part(pick.request, pick.index),
      @departure,
      @policy,
    )
}

spec fn Facts.is_needed(self, request: Request, index: Int) -> Bool {
  @could_help(request, index)
    and @dispatcher.on_the_way(:part(request, index), @departure.hour, @policy).is_empty()
}

spec fn Facts.needed_count(self, request: Request) -> Int {
  range_list(0, request.book.parts).count(index => @is_needed(request, index))
}

// Whether the picks have every part of this book that's needed.
spec fn Facts.is_served(self, request: Request, picks: [Pick]) -> Bool {
  every index in 0..request.book.parts {
    not @is_needed(request, index) or has_only_copy(picks, request, index)
  }
}

spec fn Pick.is_only_copy(self) -> Bool { @reason is not :second_copy(_, _) }

spec fn only_copies(picks: [Pick]) -> Int { picks.count(pick => pick.is_only_copy()) }

spec fn has_only_copy(picks: [Pick], request: Request, index: Int) -> Bool {
  any pick in picks {
    pick.request == request and pick.index == index and pick.is_only_copy()
  }
}

spec fn is_in_turn(picks: [Pick], hour: Hour, policy: Policy) -> Bool {
  every later in 0..picks.size {
    every earlier in 0..later {
      policy.turn(picks[earlier].request, hour) <= policy.turn(picks[later].request, hour)
    }
  }
}
