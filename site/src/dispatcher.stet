// Chooses what each vehicle takes out of town. It's never given the network, so it can only go by
// the reports that have reached town, its own ledger and the radio.
import ./calendar { Hour, day }
import ./cargo { Cargo, Request, part_size }
import ./knowledge { Knowledge }
import ./policy { Policy }
import ./province { Line }
import ./timetable { Estimate, estimate, hours_saved }
import ./weather { Forecast }

type Shipment { line: Line, left: Hour }

// The ledger has a key for every part that was ever sent, and the copies that may be on their way.
pub type Dispatcher { ledger: Map<Cargo, List<Shipment>> }

pub data Departure { line: Line, hour: Hour, free_megabytes: Size, forecast: Forecast }

pub type Reason = first_copy | sent_again | second_copy(backs_up: Line, hours_saved: Int)
pub data Pick { request: Request, index: Int, reason: Reason }

pub data Plan {
  picks: List<Pick>,
  left_behind: Int,  // These parts were wanted, but didn't fit.
  not_worth_copying: Int,
}

pub fn Dispatcher.new() -> Dispatcher { Dispatcher { ledger: Map() } }

pub fn Pick.file(self) -> Cargo { :part(@request, @index) }

// The copies of a part that may still arrive, going by the ledger.
spec fn Dispatcher.on_the_way(self, part: Cargo, hour: Hour, policy: Policy) -> [Shipment] {
  (@ledger.get(part) else []).filter(shipment => hour - shipment.left < policy.patience_days * day)
}

// Whether the town has no receipt for this part of the book, and the vehicle goes the right way.
spec fn could_help(request: Request, index: Int, departure: Departure, known: Knowledge) -> Bool {
  0 <= index < request.book.parts
    and not known.has_arrived(:part(request, index))
    and estimate(departure.line, departure.hour, request.school, departure.forecast) is not none
}

spec fn Dispatcher.is_needed(
  self,
  request: Request,
  index: Int,
  departure: Departure,
  known: Knowledge,
  policy: Policy,
) -> Bool {
  could_help(request, index, departure, known)
    and @on_the_way(:part(request, index), departure.hour, policy).is_empty()
}

// A part goes beside a copy that's on its way only as a second copy, and by another line.
spec fn Dispatcher.is_true_reason(
  self,
  reason: Reason,
  part: Cargo,
  departure: Departure,
  policy: Policy,
) -> Bool {
  copies = @on_the_way(part, departure.hour, policy)
  match reason {
    :first_copy => not @ledger.has(part)
    :sent_again => @ledger.has(part) and copies.is_empty()
    :second_copy(line, _) => copies.size == 1 and copies[0].line == line and line != departure.line
  }
}

pub fn Dispatcher.plan(self, departure: Departure, known: Knowledge, policy: Policy) -> Plan {
  claim result.picks.size * part_size <= departure.free_megabytes

  // Nothing is left behind while there's room for it.
  claim result.left_behind == 0 or (result.picks.size + 1) * part_size > departure.free_megabytes

  // Every part that goes is one that a school is waiting for, as far as the town knows.
  claim every pick in result.picks {
    known.requests.has(pick.request)
      and could_help(pick.request, pick.index, departure, known)
      and @is_true_reason(pick.reason, :part(pick.request, pick.index), departure, policy)
  }

  // A second copy only goes if the coordinator's settings allow it.
  claim every pick in result.picks {
    if pick.reason is :second_copy(_, saved) {
      policy.copies == :always
        or (policy.copies == :worthwhile and saved >= policy.least_hours_saved)
    }
  }

  // No part is forgotten. If none is said to be left behind, each that's needed is aboard.
  claim every request in known.requests {
    every index in 0..request.book.parts {
      if result.left_behind == 0 and @is_needed(request, index, departure, known, policy) {
        any pick in result.picks { pick.request == request and pick.index == index }
      }
    }
  }

  in_turn = known.requests.sorted_by(request => policy.turn(request))
  options = in_turn.flat_map(request => @options(request, departure, known, policy))
  prove every pick in options {
    known.requests.has(pick.request)
      and could_help(pick.request, pick.index, departure, known)
      and @is_true_reason(pick.reason, :part(pick.request, pick.index), departure, policy)
  }

  prove every request in in_turn {
    every index in 0..request.book.parts {
      if @is_needed(request, index, departure, known, policy) {
        any pick in options {
          pick.request == request and pick.index == index and pick.reason is not :second_copy(_, _)
        }
      }
    }
  }

  wanted = options.filter(pick => pick.standing(departure.line, policy) == :in_turn)
    + options.filter(pick => pick.standing(departure.line, policy) == :spare_room)

  prove every pick in wanted { options.has(pick) }
  prove every pick in options { pick.reason is :second_copy(_, _) or wanted.has(pick) }
  fitting = min(wanted.size, departure.free_megabytes / part_size)
  Plan {
    picks: wanted[..fitting],
    left_behind: wanted.size - fitting,
    not_worth_copying: options.size - wanted.size,
  }
}

type Standing = in_turn | spare_room | declined

// A second copy on a full drive leaves another part waiting for the line's next trip. Unless it
// saves more than that wait, it only gets room that nothing else wants.
fn Pick.standing(self, line: Line, policy: Policy) -> Standing {
  :second_copy(_, saved) = @reason else return :in_turn
  match policy.copies {
    :single => :declined
    :always => :in_turn
    :worthwhile if saved < policy.least_hours_saved => :declined
    :worthwhile if saved > line.every_days * day or policy.is_rushed(@request) => :in_turn
    :worthwhile => :spare_room
  }
}

// Lists the parts of one book that this vehicle could usefully take.
fn Dispatcher.options(
  self,
  request: Request,
  departure: Departure,
  known: Knowledge,
  policy: Policy,
) -> List<Pick> {
  claim every pick in result {
    pick.request == request
      and could_help(request, pick.index, departure, known)
      and @is_true_reason(pick.reason, :part(request, pick.index), departure, policy)
  }

  claim every index in 0..request.book.parts {
    if @is_needed(request, index, departure, known, policy) {
      any pick in result { pick.index == index }
    }
  }

  if known.readable_since(request) is not none { return [] }
  this_way =
    estimate(departure.line, departure.hour, request.school, departure.forecast) else return []

  var picks = List<Pick>()
  for index, part in request.parts() {
    invariant every done in 0..index {
      if @is_needed(request, done, departure, known, policy) {
        any pick in picks { pick.index == done }
      }
    }

    if known.has_arrived(part) { continue }
    reason = @reason_to_send(part, departure, this_way, policy) else continue
    picks.push(Pick { request, index, reason })
  }

  picks
}

fn Dispatcher.reason_to_send(
  self,
  part: Cargo,
  departure: Departure,
  this_way: Estimate,
  policy: Policy,
) -> Reason? {
  claim if result is some(reason) {
    @is_true_reason(reason, part, departure, policy)
  } else {
    not @on_the_way(part, departure.hour, policy).is_empty()
  }

  shipments = @ledger.get(part) else return :first_copy
  hoped_for =
    shipments.filter(shipment => departure.hour - shipment.left < policy.patience_days * day)
  match hoped_for {
    [] => :sent_again
    [first] if first.line != departure.line => {
      first_way = try estimate(first.line, first.left, part.destination(), departure.forecast)
      :second_copy(first.line, hours_saved(first_way, this_way))
    }
    else => none
  }
}

pub fn Dispatcher.note_sent(edit self, part: Cargo, line: Line, now: Hour) {
  @ledger.get_or_insert(part, []).push(Shipment { line, left: now })
}

// A vehicle comes home with receipts from all of its stops, so a part that it was to deliver itself
// has either been confirmed or been erased on the way. One that's still aboard found no room at the
// school where it was to change vehicles.
pub fn Dispatcher.note_return(edit self, line: Line, still_aboard: [Cargo]) {
  for part, edit shipments in @ledger {
    if line.calls_at(part.destination()) or still_aboard.has(part) {
      shipments.retain(shipment => shipment.line != line)
    }
  }
}
