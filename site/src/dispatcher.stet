// Chooses what each vehicle takes out of town. It's never given the network, so it can only go by
// the reports that have reached town, its own ledger and the radio.
import ./calendar { Hour, day }
import ./cargo { Cargo, Request, part_size }
import ./knowledge { Knowledge }
import ./policy { Policy }
import ./province { Line }
import ./timetable { Estimate, estimate, hours_saved }
import ./weather { Forecast }

type Shipment { line: Line, left: Hour }

// The ledger has a key for every part that was ever sent, and the copies that may be on their way.
pub type Dispatcher { ledger: Map<Cargo, List<Shipment>> }

pub data Departure { line: Line, hour: Hour, free_megabytes: Size, forecast: Forecast }

pub type Reason = first_copy | sent_again | second_copy(backs_up: Line, hours_saved: Int)
pub data Pick { request: Request, index: Int, reason: Reason }

pub data Plan {
  picks: List<Pick>,
  left_behind: Int,  // These parts were wanted, but didn't fit.
  not_worth_copying: Int,
}

pub fn Dispatcher.new() -> Dispatcher { Dispatcher { ledger: Map() } }

pub fn Pick.file(self) -> Cargo { :part(@request, @index) }

pub fn Dispatcher.plan(self, departure: Departure, known: Knowledge, policy: Policy) -> Plan {
  claim result.picks.size * part_size <= departure.free_megabytes

  // Nothing is left behind while there's room for it.
  claim result.left_behind == 0 or (result.picks.size + 1) * part_size > departure.free_megabytes

  in_turn = known.requests.sorted_by(request => policy.turn(request))
  options = in_turn.flat_map(request => @options(request, departure, known, policy))
  wanted = options.filter(pick => pick.standing(departure.line, policy) == :in_turn)
    + options.filter(pick => pick.standing(departure.line, policy) == :spare_room)

  fitting = min(wanted.size, departure.free_megabytes / part_size)
  Plan {
    picks: wanted[..fitting],
    left_behind: wanted.size - fitting,
    not_worth_copying: options.size - wanted.size,
  }
}

type Standing = in_turn | spare_room | declined

// A second copy on a full drive leaves another part waiting for the line's next trip. Unless it
// saves more than that wait, it only gets room that nothing else wants.
fn Pick.standing(self, line: Line, policy: Policy) -> Standing {
  :second_copy(_, saved) = @reason else return :in_turn
  match policy.copies {
    :single => :declined
    :always => :in_turn
    :worthwhile if saved < policy.least_hours_saved => :declined
    :worthwhile if saved > line.every_days * day or policy.is_rushed(@request) => :in_turn
    :worthwhile => :spare_room
  }
}

// Lists the parts of one book that this vehicle could usefully take.
fn Dispatcher.options(
  self,
  request: Request,
  departure: Departure,
  known: Knowledge,
  policy: Policy,
) -> List<Pick> {
  if known.readable_since(request) is not none { return [] }
  this_way =
    estimate(departure.line, departure.hour, request.school, departure.forecast) else return []

  var picks = List<Pick>()
  for index, part in request.parts() {
    if known.has_arrived(part) { continue }
    reason = @reason_to_send(part, departure, this_way, policy) else continue
    picks.push(Pick { request, index, reason })
  }

  picks
}

fn Dispatcher.reason_to_send(
  self,
  part: Cargo,
  departure: Departure,
  this_way: Estimate,
  policy: Policy,
) -> Reason? {
  shipments = @ledger.get(part) else return :first_copy
  hoped_for =
    shipments.filter(shipment => departure.hour - shipment.left < policy.patience_days * day)
  match hoped_for {
    [] => :sent_again
    [first] if first.line != departure.line => {
      first_way = try estimate(first.line, first.left, part.destination(), departure.forecast)
      :second_copy(first.line, hours_saved(first_way, this_way))
    }
    else => none
  }
}

pub fn Dispatcher.note_sent(edit self, part: Cargo, line: Line, now: Hour) {
  @ledger.get_or_insert(part, []).push(Shipment { line, left: now })
}

// A vehicle comes home with receipts from all of its stops, so a part that it was to deliver itself
// has either been confirmed or been erased on the way. One that's still aboard found no room at the
// school where it was to change vehicles.
pub fn Dispatcher.note_return(edit self, line: Line, still_aboard: [Cargo]) {
  for part, edit shipments in @ledger {
    if line.calls_at(part.destination()) or still_aboard.has(part) {
      shipments.retain(shipment => shipment.line != line)
    }
  }
}
