// What the town expects of the books that it has been asked for. It's the same under both lenses.
import ./calendar { Hour, day, spring }
import ./cargo { Cargo, Request, part_size }
import ./due { ComingTrip, Due, Progress, Scenario }
import ./knowledge { Knowledge }
import ./lessons { Verdict, verdict }
import ./loading
import ./look_alike { is_alike_in_town, look_alike_in_town }
import ./policy { Policy }
import ./province { Line, Road, town }
import ./schedule { Schedule }
import ./timetable { next_departure }
import ./weather { Forecast }
import ./whereabouts { is_overdue }
import ./winter { Winter, comes_after }

// Each book that isn't confirmed has its progress, and each lesson has its verdict.
pub data Outlook { progress: Map<Request, Progress>, verdicts: Map<Request, Verdict> }

pub fn Outlook.new(world: Winter, policy: Policy) -> Outlook {
  (known, now) = (knowledge.in_town(world.network), world.now())
  open_roads = scenario(world, :open)
  with_snow = scenario(world, :snowy(warnings_that_count(world)))
  progress = due.progress(known, world.dispatcher, open_roads, with_snow, policy, now)
  Outlook { verdicts: verdicts(known, world.dispatcher.first_left, progress, now), progress }
}

fn verdicts(
  known: Knowledge,
  first_left: Map<Cargo, Hour>,
  progress: Map<Request, Progress>,
  now: Hour,
) -> Map<Request, Verdict> {
  claim every request: Request {
    result.get(request)
      == if known.requests.has(request) {
        verdict(request, known, first_left, progress.get(request)?.due, now)
      } else {
        none
      }
  }

  var found = Map<Request, Verdict>()
  for request in known.requests {
    found[request] =
      verdict(request, known, first_left, progress.get(request)?.due, now) else continue
  }

  found
}

pub fn Outlook.lessons_at_risk(self) -> Int { @verdicts.count((_, said) => said == :at_risk) }

// What an estimate takes the roads to be: open, or shut by each of these warnings.
type Roads = open | snowy(Forecast)

// She can see that the snow of the moment hasn't shut a road out of town that's open.
fn warnings_that_count(world: Winter) -> Forecast {
  now = world.now()
  world.weather.forecast(now).sparing(Road.all.filter(road => is_seen_open(road, world)), now)
}

fn is_seen_open(road: Road, world: Winter) -> Bool {
  road.from == town and not world.weather.is_shut(road, world.now())
}

// Within an hour, lines go in order.
fn scenario(world: Winter, roads: Roads) -> Scenario {
  Scenario {
    trips: Line.all.flat_map(line => coming_trips(line, world, roads)).sorted_by(trip => trip.hour),
    schedule: if roads is :snowy(warnings) { Schedule(warnings) } else { schedule.on_open_roads },
  }
}

// This line's trips from town until spring. She can't count on an overdue vehicle for any.
fn coming_trips(line: Line, world: Winter, roads: Roads) -> List<ComingTrip> {
  if line.home() != town or is_overdue(world, line) { return [] }
  hours = match roads {
    :open => hours_by_timetable(line, world)
    :snowy(warnings) => hours_through_snow(line, world, warnings)
  }

  room = world.network.drive(:vehicle(line)).capacity / part_size
  hours.map(hour => ComingTrip { line, hour, room })
}

// Every trip runs, unless its first road is shut now and may still be then.
fn hours_by_timetable(line: Line, world: Winter) -> List<Hour> {
  warnings = loading.warnings_if_shut(world, line)
  var hours = List<Hour>()
  for hour in next_departure(line, world.now() + 1)..=spring by line.every_days * day {
    if not warnings.threatens(line.roads()[0], hour) { hours.push(hour) }
  }

  hours
}

// Snow cancels some trips, and keeps the vehicle away for others.
fn hours_through_snow(line: Line, world: Winter, warnings: Forecast) -> List<Hour> {
  in_town = if world.network.position(:vehicle(line)) == :at(town) {
    world.now()
  } else {
    schedule.back_home(line, world.trip(line).set_out, warnings)
  }

  schedule.trips(line, in_town + 1, warnings)
}

// Due times and verdicts are the same, whatever may be happening out of the town's sight.
pub proof fn the_outlook_goes_by_the_town(a: Winter, b: Winter, policy: Policy) {
  require look_alike_in_town(a, b)
  claim if Outlook(a, policy) returns in_a and Outlook(b, policy) returns in_b {
    identical(in_a, in_b)
  }

  loading.plans_go_by_the_town(a, b, :ider_bus, 0, policy)
  filter_same(Road.all, road => is_seen_open(road, a), road => is_seen_open(road, b))
  prove every roads: Roads { have_the_same_scenario(a, b, roads) } by {
    scenarios_go_by_the_town(a, b, roads)
  }
}

proof fn scenarios_go_by_the_town(a: Winter, b: Winter, roads: Roads) {
  require look_alike_in_town(a, b)
  claim have_the_same_scenario(a, b, roads)

  prove every line: Line { is_alike_in_town(:vehicle(line), a.network, b.network) }

  prove every line: Line {
    if coming_trips(line, a, roads) returns in_a and coming_trips(line, b, roads) returns in_b {
      identical(in_a, in_b)
    }
  }
}

spec fn have_the_same_scenario(a: Winter, b: Winter, roads: Roads) -> Bool {
  if scenario(a, roads) returns in_a and scenario(b, roads) returns in_b { identical(in_a, in_b) }
}

// The outlook has a verdict for just the lessons that the town has heard of, and it's the town's.
pub proof fn each_known_lesson_has_its_verdict(world: Winter, policy: Policy, request: Request) {
  claim if Outlook(world, policy) returns shown {
    shown.verdicts.get(request)
      == if world.network.has_arrived(:request(request)) {
        said_in(world, request, shown.progress.get(request)?.due)
      } else {
        none
      }
  }
}

// When the town says "In time" or "Missed", that's true.
pub proof fn a_final_verdict_is_true(world: Winter, request: Request, due: Due?) {
  spec said = said_in(world, request, due)
  spec readable = knowledge.in_truth(world.network).readable_since(request)
  claim if said is some(:in_time | :missed) and request.lesson is some(begins) {
    (said == :in_time) == (readable is some(since) and since <= begins)
  }

  knowledge.a_confirmed_delivery_is_true(world.network, request)
}

// And it says the same ever after, whatever she does and whatever becomes of the due time.
pub proof fn a_final_verdict_stands(
  earlier: Winter,
  later: Winter,
  request: Request,
  due_then: Due?,
  due_later: Due?,
) {
  require comes_after(earlier, later)

  spec said = said_in(earlier, request, due_then)
  claim if said is some(:in_time | :missed) { said_in(later, request, due_later) == said }

  a_final_verdict_is_true(later, request, due_later)
  knowledge.news_is_as_old_as_it_says(earlier.network, :part(request, 0))
  prove every part in request.parts() { is_heard_as_before(earlier, later, part) } by {
    news_only_grows(earlier, later, part)
  }
}

proof fn news_only_grows(earlier: Winter, later: Winter, part: Cargo) {
  require comes_after(earlier, later) and part is :part(_, _)
  claim is_heard_as_before(earlier, later, part)

  knowledge.news_is_as_old_as_it_says(earlier.network, part)
  knowledge.news_is_as_old_as_it_says(later.network, part)
}

// A receipt keeps its time, and a new one is no earlier than the old news or the part's leaving.
spec fn is_heard_as_before(earlier: Winter, later: Winter, part: Cargo) -> Bool {
  (old_news, news) = (
    earlier.network.report(:library(town), part.destination()),
    later.network.report(:library(town), part.destination()),
  )
  old_news.written <= news.written
    and match (old_news.receipts.arrivals.get(part), news.receipts.arrivals.get(part)) {
      (some(hour), heard) => heard == hour
      (none, some(hour)) => hour >= old_news.written
        and later.dispatcher.first_left.get(part) is some(left)
        and left < hour
      (none, none) => true
    }
}

spec fn said_in(world: Winter, request: Request, due: Due?) -> Verdict? {
  verdict(request, knowledge.in_town(world.network), world.dispatcher.first_left, due, world.now())
}
