// Puts the simulation into sentences.
import ./calendar { date_and_time, in_days }
import ./cargo { Cargo, Request }
import ./dispatcher { Plan, Reason }
import ./due { Due, Progress }
import ./journal { Entry }
import ./province { Place }
import ./whereabouts { Whereabouts }

pub fn parts(count: Int) -> Text { count.with_noun("part", "parts") }

pub fn headline(entry: Entry) -> Text {
  place = entry.place.label
  match entry.event {
    :loaded(line, plan) if plan.picks.is_empty() => "{line.label} left with an empty drive"
    :loaded(line, plan) => "{line.label} left with {parts(plan.picks.size)}"
    :canceled(line, road) => "{line.label} canceled: snow has shut the road to {road.to.label}"
    :missed_trip(line) => "{line.label} canceled: it isn't back from its last trip"
    :snowed_in(line, road) =>
      "{line.label} is snowed in at {place}, by the {road.terrain.label.lower_ascii()}"
    :came_home(line, 0, _) => "{line.label} is back with news, but no new requests"
    :came_home(line, count, _) =>
      "{line.label} is back with news and {count.with_noun("new request", "new requests")}"
    :became_readable(request) =>
      "{place} can read “{request.book.title}”, after {in_days(entry.hour - request.asked)}"
    :cleared(count) => "Receipts let {place} erase {count.with_noun("copy", "copies")}"
    :made_room(part) =>
      "A part of “{part.errand().book.title}” was erased at {place} to fit a request"
  }
}

// The parts of one book that go for one reason.
pub data Batch { request: Request, reason: Reason, count: Int }

pub fn batches(plan: Plan) -> List<Batch> {
  var counts = Map<(Request, Reason), Int>()
  for pick in plan.picks { counts.get_or_insert((pick.request, pick.reason), 0) += 1 }
  counts.map((group, count) => Batch { request: group.0, reason: group.1, count })
}

// For each school that had no room, how many parts of each book came back.
pub fn returns(brought_back: Map<Cargo, Place>) -> Map<Place, Map<Request, Int>> {
  var counts = Map<Place, Map<Request, Int>>()
  for part, school in brought_back {
    counts.get_or_insert(school, Map()).get_or_insert(part.errand(), 0) += 1
  }

  counts
}

pub fn why(reason: Reason) -> Text? {
  match reason {
    :first_copy => none
    :no_receipt => "Sent again, since no receipt came."
    :no_room(school) => "Sent again, since {school.label} had no room for it."
    :second_copy(line, hours) =>
      "Second copy, backing up the {line.label}. Expected to save {in_days(hours)}."
  }
}

pub fn leftovers(plan: Plan) -> Text {
  var sentences = List<Text>()
  if plan.left_behind > 0 {
    sentences.push("Drive full: no room for {parts(plan.left_behind)}.")
  }

  if plan.not_worth_copying > 0 {
    sentences.push(
      "No second copy for {parts(plan.not_worth_copying)} already sent by another road."
    )
  }

  sentences.join(" ")
}

pub fn status(whereabouts: Whereabouts?) -> Text {
  seen = whereabouts else return "Overdue, with no word"
  (leg, trip) = (seen.leg(), seen.trip)
  if seen.is_guess {
    if seen.is_driving { "Due next at {leg.to.label}" } else { "Should be at {leg.from.label}" }
  } else if seen.is_driving {
    "Driving to {leg.to.label}"
  } else if trip.is_snowed_in {
    "Stuck at {leg.from.label}"
  } else if trip.leg == 0 {
    "Leaves {date_and_time(trip.until)}"
  } else {
    "Stopped at {leg.from.label}"
  }
}

pub fn part_counts(book: Progress) -> Text {
  on_the_way = if book.on_the_way == 1 { "on its way" } else { "on their way" }
  [(book.confirmed, "confirmed"), (book.on_the_way, on_the_way), (book.waiting, "waiting")]
    .filter(((count, _)) => count > 0)
    .map(((count, stage)) => "{count} {stage}")
    .join(", ")
}

expect part_counts(Progress { confirmed: 2, on_the_way: 1, waiting: 3, due: :no_date })
  == "2 confirmed, 1 on its way, 3 waiting"

pub fn when_due(due: Due) -> Text {
  match due {
    :overdue => "Overdue"
    :no_date => "No date"
    :at(hour, none) => "Due {date_and_time(hour)}, or no date with snow"
    :at(hour, some(with_snow)) if with_snow > hour =>
      "Due {date_and_time(hour)}, or {date_and_time(with_snow)} with snow"
    :at(hour, _) => "Due {date_and_time(hour)}"
  }
}

pub fn file_name(file: Cargo) -> Text {
  match file {
    :request(_) => "Request"
    :part(request, index) => "Part {index + 1} of {request.book.parts}"
  }
}

// Describes a drive, with a line for each request on it and one for the parts of each book.
pub fn contents(files: [Cargo], spare: [Cargo]) -> List<(Request, Text)> {
  var lines = List<(Request, Text)>(), numbers = Map<Request, List<Int>>()
  for file in files {
    match file {
      :request(request) if spare.has(file) => lines.push((request, "request, spare copy"))
      :request(request) => lines.push((request, "request, must be kept"))
      :part(request, index) => numbers.get_or_insert(request, []).push(index + 1)
    }
  }

  lines + numbers.map((request, held) => (request, numbered_parts(request, held)))
}

fn numbered_parts(request: Request, numbers: [Int]) -> Text {
  noun = if numbers.size == 1 { "part" } else { "parts" }
  list = numbers.sorted().map(number => "{number}").join(", ")
  "{noun} {list} of {request.book.parts} → {request.school.label}"
}

test "a drive's list gives each book's parts in rising order, however they were loaded" {
  atlas = Request { id: 1, school: :urgamal, book: :atlas, asked: 0 }
  other = Request { ..atlas, id: 2, school: :yaruu }
  expect contents([:part(atlas, 6), :part(other, 7), :part(atlas, 0), :part(atlas, 2)], [])
    == [(atlas, "parts 1, 3, 7 of 8 → Urgamal"), (other, "part 8 of 8 → Yaruu")]
}

pub fn days_or_dash(hours: Int?) -> Text { hours.map(in_days) else "–" }
