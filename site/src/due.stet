// Estimates when each awaited book is due. Like the dispatcher, it's never given the network.
import ./calendar { Hour }
import ./cargo { Request }
import ./dispatcher { Dispatcher, Shipment }
import ./knowledge { Knowledge }
import ./policy { Policy }
import ./province { Line, Place, schools }
import ./timetable { Estimate, drop_off, estimate }
import ./weather { Forecast }

// `with_snow` is the same hour, unless the radio's warnings would make the book later.
pub type Due = overdue | no_date | at(hour: Hour, with_snow: Hour)

// How many of a book's parts are at each stage, and when it's due.
pub data Progress { confirmed: Int, on_the_way: Int, waiting: Int, due: Due }

// A coming departure, and how many parts its drive holds.
pub data Opening { line: Line, hour: Hour, parts: Int }

const schools_by_line: List<List<Place>> =
  Line.all.map(line => schools.filter(school => drop_off(line, school) is not none))

// The openings are in the order that they leave.
pub fn progress(
  known: Knowledge,
  dispatcher: Dispatcher,
  openings: [Opening],
  forecast: Forecast,
  policy: Policy,
  now: Hour,
) -> Map<Request, Progress> {
  copies = Map.of(known.awaited(), request => {
    unconfirmed = request.parts().filter(part => not known.has_arrived(part))
    (request, unconfirmed.map(part => dispatcher.copies_on_the_way(part, now, policy)))
  })

  places =
    deal(copies.map((request, parts) => (request, parts.count(it => it == []))), openings, policy)
  var found = Map<Request, Progress>()
  for request, parts in copies {
    sent = parts.filter(it => it != [])
    waiting = parts.size - sent.size
    found[request] = Progress {
      confirmed: request.book.parts - parts.size,
      on_the_way: sent.size,
      waiting,
      due: book_due(request.school, sent, places.get(request) else [], waiting, known, forecast),
    }
  }

  found
}

// Given how many parts of each book are waiting, returns a departure for each part that gets one.
fn deal(
  waiting: [(Request, Int)],
  openings: [Opening],
  policy: Policy,
) -> Map<Request, List<Shipment>> {
  var unplaced = Map.of(waiting.filter(((_, count)) => count > 0), book => book)
  var places = Map<Request, List<Shipment>>()
  for opening in openings {
    this_way =
      unplaced.keys().filter(request => schools_by_line[Int(opening.line)].has(request.school))
    var room = opening.parts
    for request in this_way.sorted_by(request => policy.turn(request, opening.hour)) {
      if room == 0 { break }
      count = unplaced.swap_remove(request) else panic("Each book is listed once.")
      taken = min(count, room)
      places.get_or_insert(request, [])
        .grow_by(taken, Shipment { line: opening.line, left: opening.hour })
      room -= taken
      if taken < count { unplaced[request] = count - taken }
    }
  }

  places
}

// `sent` has the copies of each part that's on its way, and `dealt` the places of the waiting ones.
fn book_due(
  school: Place,
  sent: [List<Shipment>],
  dealt: [Shipment],
  waiting: Int,
  known: Knowledge,
  forecast: Forecast,
) -> Due {
  var hour = 0, with_snow = 0

  // Most of a book's parts travel together, and need only be timed once.
  for copies in Set.of(sent + dealt.map(place => List.filled(1, place))) {
    estimates = copies
      .map(one => timed(one, school, forecast))
      .filter(one => one.on_time >= known.news_from(school))
    hour = max(hour, estimates.map(one => one.on_time).min() else return :overdue)
    with_snow = max(with_snow, estimates.map(one => one.delayed).min() else return :overdue)
  }

  // Snow can make a part earlier, if it holds up the Dune mail until the part is there to catch it.
  if dealt.size < waiting { :no_date } else { :at(hour, max(hour, with_snow)) }
}

fn timed(shipment: Shipment, school: Place, forecast: Forecast) -> Estimate {
  estimate(shipment.line, shipment.left, school, forecast)
    else panic("The part goes the wrong way.")
}
