// The proofs compare two winters at one moment. These tests let the two run on, which also covers
// what gets into the ledger and the journal.
import random
import ./calendar { Hour, spring }
import ./catalog { Book }
import ./helpers { any_resize, carriers }
import ./journal { Event }
import ./knowledge { Knowledge }
import ./outlook { Outlook }
import ./policy { Copies }
import ./province { schools }
import ./setup { DriveSize, Setup }
import ./weather { Forecast, Severity }
import ./winter

data Picture {
  known: Knowledge,
  whereabouts: List<Whereabouts?>,
  drives: List<Drive?>,
  contents: List<List<(Request, Text)>>,
  conditions: List<Condition>,
  events: List<(Hour, Event)>,
  plans: List<Plan>,
  outlook: Outlook,
}

fn picture(lens: Lens, world: Winter, policy: Policy) -> Picture {
  Picture {
    known: knowledge.in_town(world.network),
    whereabouts: Line.all.map(line => lens.whereabouts(world, line)),
    drives: carriers.map(carrier => lens.drive(world, carrier)),
    contents: carriers.map(carrier => lens.contents(world, carrier)),
    conditions: Road.all.map(road => lens.condition(world, road)),
    events: lens.entries(world).map(entry => (entry.hour, entry.event)),
    plans: Line.all.map(line => loading.plan(world, line, world.now(), policy)),
    outlook: Outlook(world, policy),
  }
}

// Adds each carrier that could have noticed a difference: one that's somewhere else in the other
// winter, or that's at a stop with one that could.
fn spread(edit aware: Set<Carrier>, a: Winter, b: Winter) {
  for carrier in carriers {
    if a.network.position(carrier) != b.network.position(carrier) { aware.add(carrier) }
  }

  for network in [a.network, b.network] {
    stops = aware.keys().map(carrier => network.position(carrier)).filter(at => at is :at(_))
    for carrier in carriers {
      if stops.has(network.position(carrier)) { aware.add(carrier) }
    }
  }
}

// Plays both winters until word could have reached town. Returns whether they had differed by then.
fn stays_secret(world: Winter, other: Winter, witnesses: [Carrier], policy: Policy) -> Bool {
  var a = copy world, b = copy other, aware = Set.of(witnesses), has_differed = false
  for hour in world.now()..world.now() + 4 * calendar.day {
    spread(edit aware, a, b)
    a.run_until(hour, policy)
    b.run_until(hour, policy)
    spread(edit aware, a, b)
    if aware.has(:library(town)) { break }
    expect picture(:town, a, policy) == picture(:town, b, policy)
    has_differed = has_differed or picture(:truth, a, policy) != picture(:truth, b, policy)
  }

  has_differed
}

type Secret = wiped_vehicle | wiped_school | new_request | other_snow

test "the town notices nothing until a vehicle could have brought word" {
  set_time_limit(120s)
  (secret, severity) = (
    each(Secret.wiped_vehicle, :wiped_school, :new_request, :other_snow),
    each(Severity.mild, :hard, :dzud),
  )
  seed = 10 * Int(secret) + Int(severity)
  var rng = random.new(seed)
  var world = Winter(Setup { seed, severity, drives: DriveSize.all[seed % 3] })
  var kept = 0
  policy = Policy {
    copies: if seed % 2 == 0 { Copies.worthwhile } else { :always },
    are_lessons_first: seed % 4 < 2,
  }

  while world.now() < spring {
    world.run_until(world.now() + rng.between(1, 8 * calendar.day), policy)
    school = schools[rng.below(schools.size)]
    vehicle = Carrier.vehicle(Line.all[rng.below(Line.all.size)])
    var other = if secret == :other_snow { winter.with_other_snow(world) } else { copy world }
    witnesses: List<Carrier> = match secret {
      :wiped_vehicle => [vehicle]
      :wiped_school | :new_request => [:library(school)]
      :other_snow => []
    }

    match secret {
      :wiped_vehicle | :wiped_school => other.meddle(:wipe(witnesses[0]))
      :new_request => for book in rng.sample(Book.all, 5) { other.meddle(:wish(school, book)) }
      :other_snow => {}
    }

    if stays_secret(world, other, witnesses, policy) { kept += 1 }
  }

  expect kept > 0
}

test "a request is only called a spare copy while another is at the same stop" {
  atlas = Request { id: 1, school: :ider, book: :atlas, asked: 0 }
  (school, bus) = (Carrier.library(:ider), Carrier.vehicle(:ider_bus))
  var network = Network(16)
  expect network.apply(:depart(:ider_bus, :ider_valley)) and network.apply(:arrive(:ider_bus))
  expect network.apply(:ask(atlas)) and network.apply(:hand(school, bus, :request(atlas)))
  files = copy network.drive(school).files
  expect wording.contents(files, spare_files(network, school)) == [(atlas, "request, spare copy")]
  expect network.apply(:depart(:ider_bus, :ider_valley))
  expect wording.contents(files, spare_files(network, school)) == [(atlas, "request, must be kept")]
}

// What she hears without a vehicle coming home: the radio, and the state of the town's own roads.
fn snow_news(world: Winter) -> (Forecast, List<Condition>) {
  own_roads = Road.all.filter(road => road.from == town)
  (world.weather.forecast(world.now()), own_roads.map(road => Lens.town.condition(world, road)))
}

test "until news comes, the load that's shown for a vehicle stays the same, and is the one it takes" {
  set_time_limit(120s)
  (severity, drives, copies) = each(
    (Severity.mild, DriveSize.small, Copies.always),
    (Severity.hard, DriveSize.medium, Copies.worthwhile),
    (Severity.dzud, DriveSize.large, Copies.single),
  )
  (are_lessons_first, do_sizes_change) = each((false, false), (true, false), (true, true))
  var rng = random.new(Int(severity))
  var world = Winter(Setup { seed: Int(severity), severity, drives })
  var shown = Map<Line, Plan>(), checked = 0
  policy = Policy { copies, are_lessons_first }
  for hour in 1..=spring {
    if do_sizes_change and rng.below(3 * calendar.day) == 0 {
      world.meddle(any_resize(edit rng))
      shown.clear()
    }

    for line in Line.all {
      plan = next_load(world, line, policy) else continue
      expect shown.get_or_insert(line, plan) == plan
    }

    (heard, entry_count) = (snow_news(world), world.journal.entries.size)
    world.run_until(hour, policy)
    if snow_news(world) != heard { shown.clear() }
    for entry in world.journal.entries[entry_count..] {
      match entry.event {
        :came_home(_, _, _) => shown.clear()
        :canceled(line, _) => _ = shown.swap_remove(line)
        :loaded(line, plan) => if shown.swap_remove(line) is some(promised) {
          expect plan == promised
          checked += 1
        }
        else => {}
      }
    }
  }

  expect checked > 50
}
