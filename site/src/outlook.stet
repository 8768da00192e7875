// What the town expects of the books that it has been asked for. It's the same under both lenses.
import ./calendar { Hour, day, spring }
import ./cargo { Cargo, Request, part_size }
import ./due { Due, Opening, Progress, Snow }
import ./knowledge { Knowledge }
import ./lessons { Verdict, verdict }
import ./policy { Policy }
import ./province { Line, Road, town }
import ./schedule { Schedule }
import ./timetable { next_departure }
import ./weather { Forecast }
import ./whereabouts { is_overdue }
import ./winter { Winter, comes_after, look_alike_in_town }

// Each book that isn't confirmed has its progress, and each lesson has its verdict.
pub data Outlook { progress: Map<Request, Progress>, verdicts: Map<Request, Verdict> }

pub fn Outlook.new(world: Winter, policy: Policy) -> Outlook {
  (known, now) = (knowledge.in_town(world.network), world.now())
  progress = due.progress(known, world.dispatcher, openings(world), snow(world), policy, now)
  Outlook { verdicts: verdicts(known, world.dispatcher.first_left, progress, now), progress }
}

fn verdicts(
  known: Knowledge,
  first_left: Map<Cargo, Hour>,
  progress: Map<Request, Progress>,
  now: Hour,
) -> Map<Request, Verdict> {
  claim every request: Request {
    result.get(request)
      == if known.requests.has(request) {
        verdict(request, known, first_left, progress.get(request)?.due, now)
      } else {
        none
      }
  }

  var found = Map<Request, Verdict>()
  for request in known.requests {
    found[request] =
      verdict(request, known, first_left, progress.get(request)?.due, now) else continue
  }

  found
}

pub fn Outlook.lessons_at_risk(self) -> Int { @verdicts.count((_, said) => said == :at_risk) }

// The departures from town that she can count on until spring. Within an hour, lines go in order.
fn openings(world: Winter) -> List<Opening> {
  Line.all.flat_map(line => openings_of(line, world)).sorted_by(opening => opening.hour)
}

fn openings_of(line: Line, world: Winter) -> List<Opening> {
  if not is_counted_on(line, world) { return [] }
  first = Opening { line, hour: next_departure(line, world.now() + 1), parts: room(line, world) }
  until_spring(first, world.warnings_if_shut(line))
}

// An overdue vehicle is skipped.
fn is_counted_on(line: Line, world: Winter) -> Bool {
  line.home() == town and not is_overdue(world, line)
}

fn room(line: Line, world: Winter) -> Int {
  world.network.drive(:vehicle(line)).capacity / part_size
}

fn until_spring(first: Opening, warnings: Forecast) -> List<Opening> {
  var found = List<Opening>()
  for hour in first.hour..=spring by first.line.every_days * day {
    if not warnings.threatens(first.line.roads()[0], hour) { found.push(Opening { ..first, hour }) }
  }

  found
}

fn snow(world: Winter) -> Snow {
  warnings = warnings_that_count(world)
  Snow { openings: openings_left(world, warnings), schedule: Schedule(warnings) }
}

// She can see that the snow of the moment hasn't shut a road out of town that's open.
fn warnings_that_count(world: Winter) -> Forecast {
  now = world.now()
  world.weather.forecast(now).sparing(Road.all.filter(road => is_seen_open(road, world)), now)
}

fn is_seen_open(road: Road, world: Winter) -> Bool {
  road.from == town and not world.weather.is_shut(road, world.now())
}

fn openings_left(world: Winter, warnings: Forecast) -> List<Opening> {
  Line.all
    .flat_map(line => openings_left_of(line, world, warnings))
    .sorted_by(opening => opening.hour)
}

fn openings_left_of(line: Line, world: Winter, warnings: Forecast) -> List<Opening> {
  if not is_counted_on(line, world) { return [] }
  in_town = if world.network.position(:vehicle(line)) == :at(town) {
    world.now()
  } else {
    schedule.back_home(line, world.trip(line).set_out, warnings)
  }

  parts = room(line, world)
  schedule.trips(line, in_town + 1, warnings).map(hour => Opening { line, hour, parts })
}

// Due times and verdicts are the same, whatever may be happening out of the town's sight.
pub proof fn the_outlook_goes_by_the_town(a: Winter, b: Winter, policy: Policy) {
  require look_alike_in_town(a, b)
  claim if Outlook(a, policy) returns in_a and Outlook(b, policy) returns in_b {
    identical(in_a, in_b)
  }

  winter.plans_go_by_the_town(a, b, :ider_bus, 0, policy)
  prove every line: Line {
    winter.is_alike_in_town(:vehicle(line), a.network, b.network)
  }

  prove every line: Line {
    if openings_of(line, a) returns in_a and openings_of(line, b) returns in_b {
      identical(in_a, in_b)
    }
  }

  prove if openings(a) returns in_a and openings(b) returns in_b { identical(in_a, in_b) }
  filter_same(Road.all, road => is_seen_open(road, a), road => is_seen_open(road, b))
  prove every warnings: Forecast { leave_the_same_openings(a, b, warnings) } by {
    snow_goes_by_the_town(a, b, warnings)
  }

  prove if snow(a) returns in_a and snow(b) returns in_b { identical(in_a, in_b) }
}

proof fn snow_goes_by_the_town(a: Winter, b: Winter, warnings: Forecast) {
  require look_alike_in_town(a, b)
  claim leave_the_same_openings(a, b, warnings)

  prove every line: Line {
    winter.is_alike_in_town(:vehicle(line), a.network, b.network)
  }

  prove every line: Line {
    if openings_left_of(line, a, warnings) returns in_a
        and openings_left_of(line, b, warnings) returns in_b {
      identical(in_a, in_b)
    }
  }
}

spec fn leave_the_same_openings(a: Winter, b: Winter, warnings: Forecast) -> Bool {
  if openings_left(a, warnings) returns in_a and openings_left(b, warnings) returns in_b {
    identical(in_a, in_b)
  }
}

// The outlook has a verdict for just the lessons that the town has heard of, and it's the town's.
pub proof fn each_known_lesson_has_its_verdict(world: Winter, policy: Policy, request: Request) {
  claim if Outlook(world, policy) returns shown {
    shown.verdicts.get(request)
      == if world.network.has_arrived(:request(request)) {
        said_in(world, request, shown.progress.get(request)?.due)
      } else {
        none
      }
  }
}

// When the town says "In time" or "Missed", that's true.
pub proof fn a_final_verdict_is_true(world: Winter, request: Request, due: Due?) {
  spec said = said_in(world, request, due)
  spec readable = knowledge.in_truth(world.network).readable_since(request)
  claim if said is some(:in_time | :missed) and request.lesson is some(begins) {
    (said == :in_time) == (readable is some(since) and since <= begins)
  }

  knowledge.a_confirmed_delivery_is_true(world.network, request)
}

// And it says the same ever after, whatever she does and whatever becomes of the due time.
pub proof fn a_final_verdict_stands(
  earlier: Winter,
  later: Winter,
  request: Request,
  due_then: Due?,
  due_later: Due?,
) {
  require comes_after(earlier, later)

  spec said = said_in(earlier, request, due_then)
  claim if said is some(:in_time | :missed) { said_in(later, request, due_later) == said }

  a_final_verdict_is_true(later, request, due_later)
  knowledge.news_is_as_old_as_it_says(earlier.network, :part(request, 0))
  prove every part in request.parts() { is_heard_as_before(earlier, later, part) } by {
    news_only_grows(earlier, later, part)
  }
}

proof fn news_only_grows(earlier: Winter, later: Winter, part: Cargo) {
  require comes_after(earlier, later) and part is :part(_, _)
  claim is_heard_as_before(earlier, later, part)

  knowledge.news_is_as_old_as_it_says(earlier.network, part)
  knowledge.news_is_as_old_as_it_says(later.network, part)
}

// A receipt keeps its time, and a new one is no earlier than the old news or the part's leaving.
spec fn is_heard_as_before(earlier: Winter, later: Winter, part: Cargo) -> Bool {
  (old_news, news) = (
    earlier.network.report(:library(town), part.destination()),
    later.network.report(:library(town), part.destination()),
  )
  old_news.written <= news.written
    and match (old_news.receipts.arrivals.get(part), news.receipts.arrivals.get(part)) {
      (some(hour), heard) => heard == hour
      (none, some(hour)) => hour >= old_news.written
        and later.dispatcher.first_left.get(part) is some(left)
        and left < hour
      (none, none) => true
    }
}

spec fn said_in(world: Winter, request: Request, due: Due?) -> Verdict? {
  verdict(request, knowledge.in_town(world.network), world.dispatcher.first_left, due, world.now())
}
