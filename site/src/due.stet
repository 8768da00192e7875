// Estimates when each awaited book is due. Like the dispatcher, it's never given the network.
import ./calendar { Hour }
import ./cargo { Request }
import ./dispatcher { Dispatcher, Shipment }
import ./knowledge { Knowledge }
import ./policy { Policy }
import ./province { Line, Place, schools }
import ./schedule { Schedule }
import ./timetable { drop_off }
import ./weather { Forecast }

// `with_snow` is the same hour, unless the radio's warnings would make the book later. It's none if
// they would leave a part with no place by spring.
pub type Due = overdue | no_date | at(hour: Hour, with_snow: Hour?)

// How many of a book's parts are at each stage, and when it's due.
pub data Progress { confirmed: Int, on_the_way: Int, waiting: Int, due: Due }

// A coming departure, and how many parts its drive holds.
pub data Opening { line: Line, hour: Hour, parts: Int }

// The departures that would be left if the warnings all shut their roads, and how they'd then run.
pub data Snow { openings: List<Opening>, schedule: Schedule }

const open_roads = Schedule(Forecast {})

const schools_by_line: List<List<Place>> =
  Line.all.map(line => schools.filter(school => drop_off(line, school) is not none))

// A book's unconfirmed parts.
type Awaited {
  request: Request,
  sent: List<List<Shipment>>,  // The copies of each part that's on its way.
  waiting: Int,
}

// The openings are in the order that they leave.
pub fn progress(
  known: Knowledge,
  dispatcher: Dispatcher,
  openings: [Opening],
  snow: Snow,
  policy: Policy,
  now: Hour,
) -> Map<Request, Progress> {
  claim every request: Request { result.has(request) == known.is_awaited(request) }

  books = known.awaited().map(request => {
    unconfirmed = request.parts().filter(part => not known.has_arrived(part))
    sent = unconfirmed
      .map(part => dispatcher.copies_on_the_way(part, now, policy))
      .filter(copies => not copies.is_empty())
    Awaited { request, waiting: unconfirmed.size - sent.size, sent }
  })

  (dealt, dealt_with_snow) = (deal(books, openings, policy), deal(books, snow.openings, policy))
  var found = Map<Request, Progress>()
  for book in books {
    places = dealt.get(book.request) else []
    places_with_snow = dealt_with_snow.get(book.request) else []
    found[book.request] = Progress {
      confirmed: book.request.book.parts - book.sent.size - book.waiting,
      on_the_way: book.sent.size,
      waiting: book.waiting,
      due: book.due(known, places, places_with_snow, snow.schedule),
    }
  }

  found
}

// Gives each book a place for each of its waiting parts, until the departures run out.
fn deal(books: [Awaited], openings: [Opening], policy: Policy) -> Map<Request, List<Shipment>> {
  var queue = books.filter(book => book.waiting > 0), dealt = Map<Request, List<Shipment>>()
  var next_sort = Int.min_value()
  for opening in openings {
    // Turns only change when a lesson begins, and sorting for every departure made play stutter.
    if opening.hour >= next_sort {
      queue.sort_by(book => policy.turn(book.request, opening.hour))
      lessons = queue.filter_map(book => book.request.lesson)
      next_sort = lessons.filter(begins => begins > opening.hour).min() else Int.max_value()
    }

    var room = opening.parts
    for edit book in queue {
      count = min(book.waiting, room)
      if count > 0 and schools_by_line[Int(opening.line)].has(book.request.school) {
        place = Shipment { line: opening.line, left: opening.hour }
        dealt.get_or_insert(book.request, []).grow_by(count, place)
        book.waiting -= count
        room -= count
      }
    }
  }

  dealt
}

fn Awaited.due(
  self,
  known: Knowledge,
  places: [Shipment],
  places_with_snow: [Shipment],
  snowy_roads: Schedule,
) -> Due {
  claim if result is :at(_, _) { places.size >= @waiting }
  claim if result is :at(hour, some(with_snow)) {
    hour <= with_snow and places_with_snow.size >= @waiting
  }

  school = @request.school

  // Most of a book's parts travel together, and need only be timed once.
  hoped_for = Set.of(@sent)
    .keys()
    .map(
      copies => copies.filter(
        one => open_roads.arrival(one.line, one.left, school) >= known.news_from(school)
      )
    )

  if hoped_for.any(copies => copies.is_empty()) { return :overdue }
  if places.size < @waiting { return :no_date }
  hour = last_arrival(hoped_for, places, school, open_roads)
  if places_with_snow.size < @waiting { return :at(hour, none) }

  // Snow can make a part earlier, if it holds up the Dune mail until the part is there to catch it.
  :at(hour, max(hour, last_arrival(hoped_for, places_with_snow, school, snowy_roads)))
}

// A part that's on its way goes by its earliest copy.
fn last_arrival(
  sent: [List<Shipment>],
  places: [Shipment],
  school: Place,
  roads: Schedule,
) -> Hour {
  first_copies =
    sent.filter_map(copies => copies.map(one => roads.arrival(one.line, one.left, school)).min())
  dealt = Set.of(places).keys().map(place => roads.arrival(place.line, place.left, school))
  (first_copies + dealt).max() else panic("An awaited book has a part that isn't confirmed.")
}
