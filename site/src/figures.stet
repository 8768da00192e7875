// The rows of the page's tables. Times are in hours.
import fields
import ./calendar { Hour }
import ./cargo { Request }
import ./knowledge { Knowledge }
import ./lessons
import ./province { Place }

pub fn average(hours: [Int]) -> Int? {
  if hours.is_empty() { none } else { (2 * hours.sum() + hours.size) / (2 * hours.size) }
}

// A book that has become readable. It's confirmed once the town knows that.
pub data Delivery { title: Text, hours: Int, is_confirmed: Bool }
pub Delivery is fields.Fields

pub data SchoolRow {
  school: Place,
  name: Text,
  news_age: Int,
  known_awaited: Int,
  awaited: Int,
  known_readable: Int,
  readable: Int,
  known_wait: Int?,
  wait: Int?,
  deliveries: List<Delivery>,
}

pub SchoolRow is fields.Fields

pub fn school_row(school: Place, known: Knowledge, truth: Knowledge, now: Hour) -> SchoolRow {
  deliveries = truth.readable_at(school).filter_map(request => Delivery {
    title: request.book.title,
    hours: (try truth.readable_since(request)) - request.asked,
    is_confirmed: known.readable_since(request) is not none,
  })

  confirmed = deliveries.filter(delivery => delivery.is_confirmed)
  SchoolRow {
    school,
    name: school.label,
    news_age: now - known.news_from(school),
    known_awaited: known.awaited_at(school).size,
    awaited: truth.awaited_at(school).size,
    known_readable: confirmed.size,
    readable: deliveries.size,
    known_wait: average(confirmed.map(delivery => delivery.hours)),
    wait: average(deliveries.map(delivery => delivery.hours)),
    deliveries,
  }
}

pub table Stage | label: Str {
  unheard       | "Not in town yet"
  open          | "Being answered"
  unconfirmed   | "Readable, unknown to you"
  confirmed     | "Readable and confirmed"
}

pub data RequestRow {
  id: Int,
  title: Text,
  school: Text,
  asked: Hour,
  lesson: Hour?,
  was_in_time: Bool?,
  stage: Stage,
  to_town: Int,  // This and `wait` go on growing until the request, or the book, arrives.
  wait: Int,
}

pub RequestRow is fields.Fields

pub fn request_row(request: Request, known: Knowledge, truth: Knowledge, now: Hour) -> RequestRow {
  (heard, readable) = (known.arrival(:request(request)), truth.readable_since(request))
  RequestRow {
    id: request.id,
    title: request.book.title,
    school: request.school.label,
    asked: request.asked,
    lesson: request.lesson,
    was_in_time: lessons.was_in_time(request, truth, now),
    stage: stage(heard, readable, known.readable_since(request)),
    to_town: (heard else now) - request.asked,
    wait: (readable else now) - request.asked,
  }
}

table stage(heard: Hour?, readable: Hour?, confirmed: Hour?) -> Stage {
  none | _    | _    => :unheard
  _    | none | _    => :open
  _    | _    | none => :unconfirmed
  _    | _    | _    => :confirmed
}
