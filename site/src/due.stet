// Estimates when each awaited book is due. Like the dispatcher, it's never given the network.
import ./calendar { Hour }
import ./cargo { Request }
import ./dispatcher { Dispatcher, Shipment }
import ./knowledge { Knowledge }
import ./policy { Policy }
import ./province { Line, Place, schools }
import ./schedule { Schedule }
import ./timetable { drop_off }

// `with_snow` is the same hour, unless the radio's warnings would make the book later. It's none if
// they would leave a part with no room on a trip by spring.
pub type Due = overdue | no_date | at(hour: Hour, with_snow: Hour?)

// How many of a book's parts are at each stage, and when it's due.
pub data Progress { confirmed: Int, on_the_way: Int, waiting: Int, due: Due }

// A trip from town that hasn't set out yet, and how many parts its drive has room for.
pub data ComingTrip { line: Line, hour: Hour, room: Int }

// One way that the rest of the winter may go: the trips, in the order that they leave, and how long
// they take.
pub data Scenario { trips: List<ComingTrip>, schedule: Schedule }

const schools_by_line: List<List<Place>> =
  Line.all.map(line => schools.filter(school => drop_off(line, school) is not none))

// A book's unconfirmed parts.
type Awaited {
  request: Request,
  sent: List<List<Shipment>>,  // The copies of each part that's on its way.
  waiting: Int,
}

pub fn progress(
  known: Knowledge,
  dispatcher: Dispatcher,
  open_roads: Scenario,
  with_snow: Scenario,
  policy: Policy,
  now: Hour,
) -> Map<Request, Progress> {
  claim every request: Request { result.has(request) == known.is_awaited(request) }

  books = known.awaited().map(request => {
    unconfirmed = request.parts().filter(part => not known.has_arrived(part))
    sent = unconfirmed
      .map(part => dispatcher.copies_on_the_way(part, now, policy))
      .filter(copies => not copies.is_empty())
    Awaited { request, waiting: unconfirmed.size - sent.size, sent }
  })

  (open, snowy) = (deal(books, open_roads, policy), deal(books, with_snow, policy))
  var found = Map<Request, Progress>()
  for book in books {
    found[book.request] = Progress {
      confirmed: book.request.book.parts - book.sent.size - book.waiting,
      on_the_way: book.sent.size,
      waiting: book.waiting,
      due: book.due(known, open, snowy),
    }
  }

  found
}

// A scenario, once the waiting parts have been dealt out. Each book has a trip for each part that
// got room.
type Deal { trips: Map<Request, List<ComingTrip>>, schedule: read Schedule }

fn deal(books: [Awaited], scenario: Scenario, policy: Policy) -> Deal {
  var queue = books.filter(book => book.waiting > 0), dealt = Map<Request, List<ComingTrip>>()
  var next_sort = Int.min_value()
  for trip in scenario.trips {
    // Turns only change when a lesson begins, and sorting for every trip made play stutter.
    if trip.hour >= next_sort {
      queue.sort_by(book => policy.turn(book.request, trip.hour))
      lessons = queue.filter_map(book => book.request.lesson)
      next_sort = lessons.filter(begins => begins > trip.hour).min() else Int.max_value()
    }

    var room = trip.room
    for edit book in queue {
      count = min(book.waiting, room)
      if count > 0 and schools_by_line[Int(trip.line)].has(book.request.school) {
        dealt.get_or_insert(book.request, []).grow_by(count, trip)
        book.waiting -= count
        room -= count
      }
    }
  }

  Deal { trips: dealt, schedule: scenario.schedule }
}

fn Deal.trips_for(self, request: Request) -> [ComingTrip] { @trips.get(request) else [] }

fn Awaited.due(self, known: Knowledge, open: Deal, snowy: Deal) -> Due {
  claim if result is :at(_, _) { open.trips_for(@request).size >= @waiting }
  claim if result is :at(hour, some(with_snow)) {
    hour <= with_snow and snowy.trips_for(@request).size >= @waiting
  }

  school = @request.school

  // Most of a book's parts travel together, and need only be timed once.
  hoped_for = Set.of(@sent)
    .keys()
    .map(
      copies => copies.filter(
        one => open.schedule.arrival(one.line, one.left, school) >= known.news_from(school)
      )
    )

  if hoped_for.any(copies => copies.is_empty()) { return :overdue }
  if open.trips_for(@request).size < @waiting { return :no_date }
  hour = open.last_arrival(@request, hoped_for)
  if snowy.trips_for(@request).size < @waiting { return :at(hour, none) }

  // Snow can make a part earlier, if it holds up the Dune mail until the part is there to catch it.
  :at(hour, max(hour, snowy.last_arrival(@request, hoped_for)))
}

// A part that's on its way goes by its earliest copy.
fn Deal.last_arrival(self, request: Request, sent: [List<Shipment>]) -> Hour {
  school = request.school
  first_copies = sent.filter_map(
    copies => copies.map(one => @schedule.arrival(one.line, one.left, school)).min()
  )

  dealt =
    Set.of(@trips_for(request)).keys().map(trip => @schedule.arrival(trip.line, trip.hour, school))
  (first_copies + dealt).max() else panic("An awaited book has a part that isn't confirmed.")
}
