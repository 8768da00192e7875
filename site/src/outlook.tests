import random
import ./catalog { Book }
import ./dispatcher { Dispatcher }
import ./helpers { disturb, knowing }
import ./network { Carrier }
import ./province { Leg, schools }
import ./second_copy { estimate }
import ./setup { DriveSize, Setup }
import ./weather { Severity, Warning }
import ./winter

type Sent { part: Cargo, line: Line, left: Hour }

// A plain model, which takes one part at a time. It reads the town's journal, and not the ledger,
// and it drives each trip by itself, so that it shares no sums with the code that it checks.
type Model { sent: List<Sent> = [], entries_read: Int = 0 }

fn Model.follow(edit self, world: Winter) {
  for entry in world.journal.entries[@entries_read..] {
    match entry.event {
      :loaded(line, plan) => for pick in plan.picks {
        @sent.push(Sent { part: pick.file(), line, left: entry.hour })
      }
      :came_home(line, _, brought_back) => @sent.retain(
        one => one.line != line
          or not (line.calls_at(one.part.destination()) or brought_back.has(one.part))
      )
      else => {}
    }
  }

  @entries_read = world.journal.entries.size
}

fn plain_turn(request: Request, hour: Hour, policy: Policy) -> (Bool, Hour, Int, Int) {
  is_rushed = policy.rushed.has(request.id)
  lesson = request.lesson else hour
  is_pressing = policy.are_lessons_first and lesson > hour and not is_rushed
  rank = policy.subjects.find(request.book.subject) else panic("Each subject is listed.")
  (
    not is_rushed,
    if is_pressing { lesson } else { 2 * spring },
    request.asked + 96 * rank,
    request.id,
  )
}

fn is_due_out(line: Line, hour: Hour) -> Bool {
  hour >= line.first_hour and (hour - line.first_hour) % (line.every_days * day) == 0
}

// Whether the road would be shut if every warning came true, but for those that she can see
// haven't.
fn would_be_shut(road: Road, hour: Hour, world: Winter) -> Bool {
  now = world.now()
  world.weather.storms.any(storm => {
    (begins, cleared) = (storm.warning.begins, storm.warning.ends + road.terrain.clearing_hours)
    begins <= hour < cleared
      and begins <= now + 3 * day
      and storm.warning.roads.has(road)
      and not (road.from == town
        and begins <= now < cleared
        and not world.weather.is_shut(road, now))
  })
}

fn never_shut(_road: Road, _hour: Hour) -> Bool { false }

type Step { leg: Leg, leaves: Hour }

fn Step.arrives(self) -> Hour { @leaves + @leg.road.hours }

// Drives a vehicle an hour at a time. It's at home at `from`, and sets out then whatever the
// weather if `has_left`.
fn plain_steps(
  line: Line,
  from: Hour,
  has_left: Bool,
  until: Hour,
  is_shut: fn(Road, Hour) -> Bool,
) -> List<Step> {
  var steps = List<Step>(), free_from = from
  legs = line.legs()
  for hour in from..=until {
    if hour < free_from { continue }
    at = steps.size % legs.size
    leg = legs[at]
    may_leave = if at == 0 { is_due_out(line, hour) } else { 6 <= hour % day <= 20 }
    if (has_left and hour == from) or (may_leave and not is_shut(leg.road, hour)) {
      steps.push(Step { leg, leaves: hour })
      free_from = hour + leg.road.hours + if leg.to == line.home() { 1 } else { 2 }
    }
  }

  steps
}

// Whether a vehicle from town is still away, though open roads would have brought it home.
fn is_plainly_overdue(line: Line, world: Winter) -> Bool {
  line.home() == town
    and world.network.position(:vehicle(line)) != :at(town)
    and plain_steps(line, world.trip(line).set_out, true, world.now(), never_shut)
      .any(step => step.leg.to == town and step.arrives() <= world.now())
}

// The lines' departures from town until spring, in order.
fn plain_departures(world: Winter, is_with_snow: Bool) -> List<(Hour, Line)> {
  var found = List<(Hour, Line)>()
  now = world.now()
  forecast = world.weather.forecast(now)
  for line in Line.all {
    road = line.roads()[0]
    if road.from != town or is_plainly_overdue(line, world) { continue }
    is_away = world.network.position(:vehicle(line)) != :at(town)
    from = if is_away { world.trip(line).set_out } else { now + 1 }
    hours = if is_with_snow {
      plain_steps(line, from, is_away, spring, (way, hour) => would_be_shut(way, hour, world))
        .filter(step => step.leg.from == town and step.leaves > now)
        .map(step => step.leaves)
    } else {
      List
        .filled_by(spring - now, later => now + 1 + later)
        .filter(
          hour => is_due_out(line, hour)
            and not (world.weather.is_shut(road, now) and forecast.threatens(road, hour))
        )
    }

    found.append(hours.map(hour => (hour, line)))
  }

  found.sorted_by(((hour, _)) => hour)
}

fn plain_deal(parts: [Cargo], world: Winter, policy: Policy, is_with_snow: Bool) -> List<Sent> {
  var waiting = parts.map(part => part), dealt = List<Sent>()
  for (hour, line) in plain_departures(world, is_with_snow) {
    this_way = waiting
      .filter(part => timetable.drop_off(line, part.destination()) is not none)
      .sorted_by(part => plain_turn(part.errand(), hour, policy))
    aboard = this_way[..min(this_way.size, world.network.drive(:vehicle(line)).capacity / 8)]
    for part in aboard { dealt.push(Sent { part, line, left: hour }) }
    waiting.retain(part => not aboard.has(part))
  }

  dealt
}

fn plain_dune_steps(is_shut: fn(Road, Hour) -> Bool) -> List<Step> {
  plain_steps(:dune_mail, 0, false, spring + 40 * day, is_shut)
}

fn plain_delivery(one: Sent, dune_steps: [Step], is_shut: fn(Road, Hour) -> Bool) -> Hour {
  stop = timetable.drop_off(one.line, one.part.destination())
  there = plain_steps(one.line, one.left, true, one.left + 40 * day, is_shut)
      .first_where(step => step.leg.to == stop)
    else panic("It's snowed in for 40 days.")
  if stop == one.part.destination() { return there.arrives() }
  dune_steps
      .first_where(step => step.leg.from == stop and step.leaves >= there.arrives())
      ?.arrives()
    else panic("The Dune mail never comes.")
}

const open_dune_steps: List<Step> = plain_dune_steps(never_shut)

fn on_time(one: Sent) -> Hour { plain_delivery(one, open_dune_steps, never_shut) }

// When the last part comes, each by its earliest copy. It's none if a part has no copy.
fn plain_arrival(parts: [Cargo], copies: [Sent], time: fn(Sent) -> Hour) -> Hour? {
  hours = parts.filter_map(part => copies.filter(one => one.part == part).map(time).min())
  if hours.size < parts.size { none } else { hours.max() }
}

fn Model.progress(self, world: Winter, policy: Policy) -> Map<Request, Progress> {
  heard = world.network.requests.filter(request => world.network.has_arrived(:request(request)))
  unconfirmed = heard
    .flat_map(request => request.parts())
    .filter(part => not world.network.has_receipt(:library(town), part))
  on_the_way = @sent.filter(one => world.now() < one.left + policy.patience_days * day)
  waiting = unconfirmed.filter(part => on_the_way.all(one => one.part != part))
  hoped = on_the_way.filter(
    one => on_time(one) >= world.network.report(:library(town), one.part.destination()).written
  )

  clear = hoped + plain_deal(waiting, world, policy, false)
  snowy = hoped + plain_deal(waiting, world, policy, true)
  dune_steps = plain_dune_steps((road, hour) => would_be_shut(road, hour, world))
  Map.of(Set.of(unconfirmed.map(part => part.errand())).keys(), request => {
    parts = unconfirmed.filter(part => part.errand() == request)
    with_snow = plain_arrival(parts, snowy, one => {
      plain_delivery(one, dune_steps, (road, hour) => would_be_shut(road, hour, world))
    })

    is_lost = parts.any(part => not waiting.has(part) and hoped.all(one => one.part != part))
    (
      request,
      Progress {
        confirmed: request.book.parts - parts.size,
        on_the_way: parts.count(part => not waiting.has(part)),
        waiting: parts.count(part => waiting.has(part)),
        due: match plain_arrival(parts, clear, on_time) {
          _ if is_lost => :overdue
          none => :no_date
          some(hour) => :at(hour, with_snow.map(later => max(hour, later)))
        },
      },
    )
  })
}

fn ask_now_and_then(edit world: Winter, edit rng: random.Rng) {
  if rng.below(day) == 0 {
    world.meddle(:wish(schools[rng.below(schools.size)], Book.all[rng.below(Book.all.size)]))
  }
}

test "through troubled winters, each book's parts and due time are those of a plain model" {
  set_time_limit(120s)
  (seed, do_sizes_change) = (each(0..6), each(false, true))
  setup = Setup { seed, severity: Severity.all[seed % 3], drives: DriveSize.all[seed / 2] }
  var world = Winter(setup), rng = random.new(seed), policy = Policy {}, model = Model {}
  var seen = List<Due>()
  for hour in 1..=spring {
    world.run_until(hour, policy)
    disturb(edit world, edit policy, edit rng, do_sizes_change: do_sizes_change)
    ask_now_and_then(edit world, edit rng)

    // The last week is looked at more often, since that's when the places run out.
    if hour % 37 != 0 and (hour < spring - 7 * day or hour % 6 != 0) { continue }
    model.follow(world)
    progress = Outlook(world, policy).progress
    expect progress == model.progress(world, policy)
    seen.append(progress.map((_, book) => book.due))
  }

  expect seen.has(:overdue) and seen.has(:no_date)
  expect seen.any(due => due is :at(hour, some(with_snow)) and hour < with_snow)

  // Not every winter's last storms leave a part without a place, but this one's do.
  if seed == 2 { expect seen.any(due => due is :at(_, none)) }
}

test "with open roads, a second copy's worth counts on the plain model's times too" {
  line = each(Line.all.filter(it => it.home() == town))
  for school in schools.filter(school => timetable.drop_off(line, school) is not none) {
    part = Cargo.part(Request { id: 1, school, book: :atlas, asked: 0 }, 0)
    for left in line.first_hour..=spring by line.every_days * day {
      expect estimate(line, left, school, Forecast {})?.on_time
        == on_time(Sent { part, line, left })
    }
  }
}

// Urgamal is left out, since the estimate doesn't allow for the small drives on its way.
test "with no snow, no second copies and no more requests, each book comes just when it's due" {
  var policy = Policy { copies: :single, are_lessons_first: each(false, true) }
  var world = winter.snowless([])
  for school in schools.filter(school => school != :urgamal) {
    for book in Book.all[..12] { world.meddle(:wish(school, book)) }
  }

  world.run_until(8 * day, policy)
  policy.rushed = world.network.requests[..12].filter(it => it.id % 4 == 3).map(it => it.id)
  expected = Outlook(world, policy).progress
  world.run_until(spring, policy)
  expect expected.count((_, book) => book.waiting > 0) > 30
  for request, book in expected {
    readable = world.network.shelf(request.school).readable_since(request) else panic("It's lost.")
    expect book.due == :at(readable, readable)
  }
}

// The winter itself says what's right here, so this shares no sums with the estimate. The drives on
// Urgamal's way have room for everything, and no part is sent twice.
test "if every warning shuts its roads, each book comes just when it's due with snow" {
  set_time_limit(120s)
  severity = each(Severity.all)
  var rng = random.new(Int(severity)), put_off = List<Progress>()
  for seed in 0..30 {
    now = rng.between(20 * day, spring - 40 * day)
    spared = Road.all.filter(road => road.from == town and rng.below(2) == 0)
    var world = winter.as_warned(Setup { seed, severity }, now, spared)
    policy = Policy { copies: :single, patience_days: 999, are_lessons_first: seed % 2 == 0 }
    for carrier in [Carrier.library(:yaruu), :library(:aldarkhaan), :vehicle(:dune_mail)] {
      world.meddle(:resize(carrier, 999))
    }

    world.run_until(now - rng.between(6 * day, 16 * day), policy)
    for school in schools {
      for book in rng.sample(Book.all, 8) { world.meddle(:wish(school, book)) }
    }

    world.run_until(now, policy)
    expected = Outlook(world, policy).progress

    // An overdue vehicle or a request that she hasn't heard of would change who gets which place.
    is_deal_sure = not Line.all.any(line => is_plainly_overdue(line, world))
      and knowledge.in_town(world.network).requests.size == world.network.requests.size
    world.run_until(spring + 30 * day, policy)
    for request, book in expected {
      :at(hour, _) = book.due else continue
      if book.waiting > 0 and not is_deal_sure { continue }
      came = world.network.shelf(request.school).readable_since(request) else panic("It's lost.")
      expect book.due == :at(hour, max(hour, came))
      if came > hour { put_off.push(book) }
    }
  }

  expect put_off.any(book => book.waiting > 0) and put_off.any(book => book.waiting == 0)
}

test "at every hour, In time and Missed are true, and they never change" {
  set_time_limit(120s)
  seed = each(6..12)
  setup = Setup { seed, severity: Severity.all[seed % 3], drives: DriveSize.all[seed / 2 - 3] }
  var world = Winter(setup), rng = random.new(seed), policy = Policy {}
  var settled = Map<Request, Verdict>(), missed_without_news = 0
  for hour in 1..=spring {
    world.run_until(hour, policy)
    disturb(edit world, edit policy, edit rng)
    ask_now_and_then(edit world, edit rng)
    verdicts = Outlook(world, policy).verdicts
    expect settled.all((request, said) => verdicts.get(request) == said)
    for request, said in verdicts {
      if said is not :in_time | :missed or settled.has(request) { continue }
      settled[request] = said
      news = world.network.report(:library(town), request.school).written
      if said == :missed and news <= (request.lesson else 0) { missed_without_news += 1 }
    }
  }

  expect missed_without_news > 0 and settled.values().has(:in_time)
  for request, said in settled {
    begins = request.lesson else panic("It has a verdict, but no lesson.")
    arrivals = world.network.shelf(request.school).arrivals
    expect (said == :in_time)
      == request.parts().all(part => arrivals.get(part) is some(hour) and hour <= begins)
  }
}

test "snow that would bring a book sooner isn't shown, and doesn't put its lesson on course" {
  // The North mail leaves at 128 and is in Yaruu at 135, five hours after the Dune mail should have
  // left. Snow on the north dunes would hold the Dune mail back long enough to take the book.
  poems = Request { id: 1, school: :urgamal, book: :native_land, asked: 0, lesson: 200 }
  var dispatcher = Dispatcher()
  for part in poems.parts() { dispatcher.note_sent(part, :north_mail, 128) }
  known = knowing([poems])
  forecast = Forecast { warnings: [Warning { roads: [:north_dunes], begins: 129, ends: 130 }] }
  open_roads = Scenario { trips: [], schedule: schedule.on_open_roads }
  snow = Scenario { trips: [], schedule: Schedule(forecast) }
  expect snow.schedule.arrival(:north_mail, 128, :urgamal) == 154 + 13
  book_due = due.progress(known, dispatcher, open_roads, snow, Policy {}, 128).get(poems)?.due
  expect book_due == :at(239, 239)
  expect verdict(poems, known, dispatcher.first_left, book_due, 128) == :at_risk
}
