import ./calendar { day, spring }
import ./helpers { carriers }
import ./knowledge
import ./policy { Copies }
import ./province { Road, schools }
import ./setup { DriveSize, first_setup }
import ./weather { Forecast }

pub fn snowless(future: List<Request>) -> Winter {
  Winter { ..Winter(Setup { seed: 1 }), weather: Weather {}, wishes: Wishes { future } }
}

// The radio's warnings up to this hour all shut their roads, and no later storm comes. But a spared
// road isn't shut by the warnings that cover this hour.
pub fn as_warned(setup: Setup, hour: Hour, spared: [Road]) -> Winter {
  storms = Weather(setup.seed, setup.severity).forecast(hour).warnings.map(warning => {
    alone = Forecast { warnings: [warning] }
    shuts = warning.roads.filter(road => not (spared.has(road) and alone.threatens(road, hour)))
    weather.Storm { warning, shuts }
  })

  Winter { ..Winter(setup), weather: Weather { storms }, wishes: Wishes { future: [] } }
}

// What asking again for a waiting book did in the winters that were saved while it was allowed.
pub fn ask_again(edit winter: Winter, school: Place, book: Book) {
  winter.wishes.remove(demand.request_id(school, book))
  winter.meddle(:wish(school, book))
}

const poems = Request { id: 1, school: :tosontsengel, book: :native_land, asked: 5 }

test "a book takes two round trips of the bus, and its receipt comes later still" {
  var winter = snowless([poems])

  // The bus leaves at 31, is in Tosontsengel at 46, stays the night, and is home at 54 + 15.
  winter.run_until(69, Policy {})
  expect knowledge.in_town(winter.network).arrival(:request(poems)) == 69

  // It leaves again at 103.
  winter.run_until(140, Policy {})
  expect winter.network.shelf(:tosontsengel).readable_since(poems) == 118
  expect knowledge.in_town(winter.network).readable_since(poems) is none
  winter.run_until(141, Policy {})
  expect knowledge.in_town(winter.network).readable_since(poems) == 118
}

test "a second copy by the lake road beats a bus that's snowed in below the pass" {
  // With one copy, the pass is clear at 100 + 48 + 120, and the bus crosses it at dawn.
  for (copies, readable) in [(Copies.single, 270 + 8), (Copies.worthwhile, 128 + 24)] {
    var winter = snowless([poems])
    winter.run_until(100, Policy { copies })
    winter.meddle(:blizzard(:north_pass))
    winter.run_until(310, Policy { copies })
    expect winter.network.shelf(:tosontsengel).readable_since(poems) == readable
    expect winter.journal.trips_canceled() == 2
    expect winter.journal.second_copies_after(0) == if copies == :single { 0 } else { 2 }
  }
}

test "snow on the first road cancels a trip" {
  var winter = snowless([])
  winter.meddle(:blizzard(:ider_valley))
  winter.run_until(102, Policy {})
  expect winter.journal.trips_canceled() == 1
  expect winter.network.position(:vehicle(:ider_bus)) == :at(town)
    and winter.trip(:ider_bus).until == 103
}

test "a plan counts on an earlier bus, unless its road is shut and may not be cleared in time" {
  // The request is in town at 69. The Ider bus is due out at 103, and the North mail at 128. A
  // blizzard shuts the bus's valley for 60 hours.
  (blizzard, parts_by_mail) = each((43, 0), (44, 2))
  var winter = snowless([poems])
  winter.run_until(90, Policy {})
  winter.weather.add_blizzard(:ider_valley, blizzard)
  plan = loading.plan(winter, :north_mail, 128, Policy {})
  expect plan.picks.size == parts_by_mail
  winter.run_until(128, Policy {})
  expect winter.network.drive(:vehicle(:north_mail)).files == plan.picks.map(pick => pick.file())
}

test "a school never asks for a book twice" {
  var winter = Winter(Setup { seed: 1 })
  for book in Book.all[..] + Book.all { winter.meddle(:wish(:otgon, book)) }
  winter.run_until(20 * day, Policy {})
  expect winter.network.requests.count(request => request.school == :otgon) == Book.all.size
}

test "of the requests that are waiting for room, the pupils' are written before hers" {
  pupils = Request { id: 1, school: :yaruu, book: :korean, asked: 2 }
  var winter = snowless([pupils])

  // No drive that she can choose is this small, but it makes each request wait.
  winter.meddle(:resize(:library(:yaruu), 0))
  for book in [Book.jangar, :atlas] { winter.meddle(:wish(:yaruu, book)) }
  winter.run_until(1, Policy {})
  expect winter.is_waiting_for_room(:yaruu, :atlas) and not winter.has_asked(:yaruu, :korean)
  winter.run_until(2, Policy {})
  expect winter.is_waiting_for_room(:yaruu, :korean) and winter.network.requests == []
  winter.meddle(:resize(:library(:yaruu), 32))
  winter.run_until(3, Policy {})
  expect winter.network.requests.map(request => (request.book, request.asked))
    == [(:korean, 2), (:jangar, 0), (:atlas, 0)]
}

test "once the snow and the asking stop, every book is confirmed and every drive empties" {
  set_time_limit(120s)
  var winter = Winter(Setup {
    seed: each(1, 2),
    severity: :dzud,
    drives: each(DriveSize.small, DriveSize.large),
  })

  policy = Policy { copies: each(Copies.single, Copies.always) }
  for date in 0..100 {
    winter.run_until(date * day + 12, policy)
    if date % 5 == 0 {
      winter.meddle(:wipe(:vehicle(Line.all[date % Line.all.size])))
    }

    winter.meddle(:wipe(:library(Place.all[date % Place.all.size])))
  }

  winter.run_until(4 * spring, policy)
  known = knowledge.in_town(winter.network)
  expect winter.wishes == Wishes { future: [] } and winter.network.requests.size > 100
  expect winter.network.requests.all(request => known.readable_since(request) is not none)
  expect Place.all.all(place => winter.network.drive(:library(place)).used() == 0)
  expect Line.all.all(line => winter.network.drive(:vehicle(line)).used() == 0)
}

test "every book gets through on the smallest drives, even if they're all asked for within days" {
  set_time_limit(120s)
  var winter = Winter(Setup { seed: 1 })
  for carrier in carriers[1..] { winter.meddle(:resize(carrier, 32)) }
  winter.run_until(each(0, 9, 20) * day, Policy {})
  for school in schools {
    for book in Book.all { winter.meddle(:wish(school, book)) }
  }

  winter.run_until(6 * spring, Policy {})
  known = knowledge.in_town(winter.network)
  expect known.requests.size == 240 and known.awaited() == []
}

test "no vehicle sets out on a shut road, or drives one faster than it takes" {
  var winter = Winter(Setup { seed: each(0..4), severity: :dzud })
  var departures = Map<Line, Hour>()
  for hour in 1..=spring {
    before = Line.all.map(line => winter.network.position(:vehicle(line)))
    winter.run_until(hour, Policy {})
    for line in Line.all {
      match (before[Int(line)], winter.network.position(:vehicle(line))) {
        (:at(_), :driving(road, _)) => {
          expect not winter.weather.is_shut(road, hour)
          departures[line] = hour
        }
        (:driving(road, _), :at(_)) => expect departures.get(line) == hour - road.hours
        else => {}
      }
    }
  }
}

test "the console's plan isn't changed by what happens out of its sight" {
  var winter = Winter(first_setup)

  // By now the South mail is home with new requests.
  winter.run_until(calendar.opening + day, Policy {})
  plan = loading.plan(winter, :south_mail, winter.now(), Policy {})
  winter.meddle(:wipe(:vehicle(:otgon_bus)))
  for book in Book.all { winter.meddle(:wish(:otgon, book)) }
  expect plan.picks != [] and loading.plan(winter, :south_mail, winter.now(), Policy {}) == plan
}

test "a relay school's full drive gives up parts for its pupils' requests" {
  var winter = snowless([Request { id: 1, school: :urgamal, book: :atlas, asked: 1 }])
  relays: List<Place> = [:yaruu, :aldarkhaan]
  while relays.all(relay => winter.network.drive(:library(relay)).room() > 0) {
    winter.run_until(winter.now() + 1, Policy {})
  }

  for relay in relays { winter.meddle(:wish(relay, :jangar)) }
  expect winter.network.requests.size == 3
  expect winter.journal.entries.count(entry => entry.event is :made_room(:part(_, 7))) == 1
}

test "a Dune mail that's too full of requests to trade with a full school doesn't wait for ever" {
  var winter = snowless([])
  winter.meddle(:resize(:vehicle(:dune_mail), 32))
  for book in [Book.atlas, :dictionary, :jangar, :english] { winter.meddle(:wish(:urgamal, book)) }

  // The rest are asked for just as those four fill the drives at Yaruu and Aldarkhaan.
  winter.run_until(124, Policy {})
  for book in Book.all { winter.meddle(:wish(:urgamal, book)) }

  // The mail reaches Aldarkhaan with 30 requests. Once eight are off, it has room to trade.
  winter.run_until(161, Policy {})
  erasures = winter.journal.entries.filter(entry => entry.event is :made_room(_))
  expect erasures.map(entry => (entry.hour, entry.place)) == [(161, :aldarkhaan)]
  expect winter.network.drive(:vehicle(:dune_mail)).files.all(file => file is :part(_, _))
  winter.run_until(spring, Policy {})
  expect knowledge.in_town(winter.network).readable_at(:urgamal).size == Book.all.size
}

test "parts that are erased on the road go again on the bus's next trip" {
  var winter = snowless([poems])
  winter.run_until(104, Policy {})
  winter.meddle(:wipe(:vehicle(:ider_bus)))
  winter.run_until(200, Policy {})
  expect winter.network.shelf(:tosontsengel).readable_since(poems) == 118 + 3 * day
}

// The same winter with the same radio warnings, but the snow shuts just those far roads that it
// spared.
pub fn with_other_snow(winter: Winter) -> Winter {
  storms = winter.weather.storms.map(storm => weather.Storm {
    ..storm,
    shuts: storm.warning.roads.filter(road => storm.shuts.has(road) == (road.from == town)),
  })

  Winter { ..winter, weather: Weather { storms } }
}
