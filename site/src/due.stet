// Estimates when each awaited book is due. Like the dispatcher, it's never given the network.
import ./calendar { Hour }
import ./cargo { Request }
import ./dispatcher { Dispatcher, Shipment }
import ./knowledge { Knowledge }
import ./policy { Policy }
import ./province { Line, Place, schools }
import ./timetable { Estimate, drop_off, estimate }
import ./weather { Forecast }

// `with_snow` is the same hour, unless the radio's warnings would make the book later.
pub type Due = overdue | no_date | at(hour: Hour, with_snow: Hour)

// How many of a book's parts are at each stage, and when it's due.
pub data Progress { confirmed: Int, on_the_way: Int, waiting: Int, due: Due }

// A coming departure, and how many parts its drive holds.
pub data Opening { line: Line, hour: Hour, parts: Int }

const schools_by_line: List<List<Place>> =
  Line.all.map(line => schools.filter(school => drop_off(line, school) is not none))

// A book's unconfirmed parts.
type Awaited {
  request: Request,
  sent: List<List<Shipment>>,  // The copies of each part that's on its way.
  waiting: Int,
  places: List<Shipment> = [],  // One for each waiting part that has been dealt to a departure.
}

// The openings are in the order that they leave.
pub fn progress(
  known: Knowledge,
  dispatcher: Dispatcher,
  openings: [Opening],
  forecast: Forecast,
  policy: Policy,
  now: Hour,
) -> Map<Request, Progress> {
  claim every request: Request { result.has(request) == known.is_awaited(request) }

  var books = known.awaited().map(request => {
    unconfirmed = request.parts().filter(part => not known.has_arrived(part))
    sent = unconfirmed
      .map(part => dispatcher.copies_on_the_way(part, now, policy))
      .filter(copies => not copies.is_empty())
    Awaited { request, waiting: unconfirmed.size - sent.size, sent }
  })

  deal(edit books, openings, policy)
  var found = Map<Request, Progress>()
  for book in books {
    found[book.request] = Progress {
      confirmed: book.request.book.parts - book.sent.size - book.waiting,
      on_the_way: book.sent.size,
      waiting: book.waiting,
      due: book.due(known, forecast),
    }
  }

  found
}

fn deal(edit books: List<Awaited>, openings: [Opening], policy: Policy) {
  // No book is dropped or made up.
  claim every request: Request {
    books.any(book => book.request == request) == (old books).any(book => book.request == request)
  }

  var next_sort = Int.min_value()
  for opening in openings {
    // Turns only change when a lesson begins, and sorting for every departure made play stutter.
    if opening.hour >= next_sort {
      books.sort_by(book => policy.turn(book.request, opening.hour))
      lessons = books.filter_map(book => book.request.lesson)
      next_sort = lessons.filter(begins => begins > opening.hour).min() else Int.max_value()
    }

    var room = opening.parts
    for edit book in books {
      count = min(book.waiting - book.places.size, room)
      if count > 0 and schools_by_line[Int(opening.line)].has(book.request.school) {
        book.places.grow_by(count, Shipment { line: opening.line, left: opening.hour })
        room -= count
      }
    }
  }
}

fn Awaited.due(self, known: Knowledge, forecast: Forecast) -> Due {
  claim if result is :at(hour, with_snow) { hour <= with_snow and @places.size >= @waiting }

  var hour = 0, with_snow = 0

  // Most of a book's parts travel together, and need only be timed once.
  for copies in Set.of(@sent + @places.map(place => List.filled(1, place))) {
    estimates = copies
      .map(one => timed(one, @request.school, forecast))
      .filter(one => one.on_time >= known.news_from(@request.school))
    hour = max(hour, estimates.map(one => one.on_time).min() else return :overdue)
    with_snow = max(with_snow, estimates.map(one => one.delayed).min() else return :overdue)
  }

  // Snow can make a part earlier, if it holds up the Dune mail until the part is there to catch it.
  if @places.size < @waiting { :no_date } else { :at(hour, max(hour, with_snow)) }
}

fn timed(shipment: Shipment, school: Place, forecast: Forecast) -> Estimate {
  estimate(shipment.line, shipment.left, school, forecast)
    else panic("The part goes the wrong way.")
}
