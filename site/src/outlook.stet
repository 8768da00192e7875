// What the town expects of the books that it has been asked for. It's the same under both lenses.
import ./calendar { day, spring }
import ./cargo { Request, part_size }
import ./due { Opening, Progress }
import ./geometry
import ./knowledge
import ./lessons { Verdict, verdict }
import ./policy { Policy }
import ./province { Line, town }
import ./timetable { next_departure }
import ./winter { Winter }

// Each book that isn't confirmed has its progress, and each lesson has its verdict.
pub data Outlook { progress: Map<Request, Progress>, verdicts: Map<Request, Verdict> }

pub fn Outlook.new(world: Winter, policy: Policy) -> Outlook {
  (known, now) = (knowledge.in_town(world.network), world.now())
  forecast = world.weather.forecast(now)
  progress = due.progress(known, world.dispatcher, openings(world), forecast, policy, now)
  var verdicts = Map<Request, Verdict>()
  for request in known.requests {
    verdicts[request] = verdict(
      request,
      known,
      world.dispatcher.first_left,
      progress.get(request)?.due,
      now,
    ) else continue
  }

  Outlook { progress, verdicts }
}

pub fn Outlook.lessons_at_risk(self) -> Int { @verdicts.count((_, said) => said == :at_risk) }

// The departures from town that she can count on until spring. Within an hour, lines go in order.
fn openings(world: Winter) -> List<Opening> {
  Line.all.flat_map(line => openings_of(line, world)).sorted_by(opening => opening.hour)
}

fn openings_of(line: Line, world: Winter) -> List<Opening> {
  if line.home() != town or geometry.presumed(world, line) is none { return [] }
  forecast = world.weather.forecast(world.now())
  parts = world.network.drive(:vehicle(line)).capacity / part_size
  var found = List<Opening>()
  for hour in next_departure(line, world.now() + 1)..=spring by line.every_days * day {
    if not world.may_stay_shut(line, hour, forecast) { found.push(Opening { line, hour, parts }) }
  }

  found
}
