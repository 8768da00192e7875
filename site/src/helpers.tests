// Sets up winters and news for the tests, and counts books. page_helpers.tests has the steps that
// need the page.
import random
import ./calendar { Hour, day, opening, spring }
import ./cargo { Cargo, Request }
import ./catalog { Subject }
import ./knowledge { Knowledge }
import ./mischief { Mischief, sizes_to_try }
import ./network { Carrier, Report }
import ./policy { Copies, Policy }
import ./province { Line, Place, Road, town }
import ./setup { first_setup }
import ./shelf { Shelf }
import ./winter { Winter }

pub const carriers: List<Carrier> =
  Place.all.map(place => Carrier.library(place)) + Line.all.map(line => Carrier.vehicle(line))

pub fn world_after(days: Int, policy: Policy = Policy {}) -> Winter {
  var world = Winter(first_setup)
  world.run_until(opening, Policy {})
  world.run_until(min(opening + days * day, spring), policy)
  world
}

// A change of size at any school or vehicle. The files may not fit.
pub fn any_resize(edit rng: random.Rng) -> Mischief {
  :resize(carriers[1 + rng.below(carriers.size - 1)], sizes_to_try[rng.below(sizes_to_try.size)])
}

// This is called each hour. Now and then it erases a drive, sends a blizzard or changes the
// priorities.
pub fn disturb(
  edit world: Winter,
  edit policy: Policy,
  edit rng: random.Rng,
  do_sizes_change: Bool = false,
) {
  if rng.below(2 * day) == 0 { world.meddle(:wipe(carriers[rng.below(carriers.size)])) }
  if rng.below(9 * day) == 0 { world.meddle(:blizzard(Road.all[rng.below(Road.all.size)])) }
  if do_sizes_change and rng.below(day) == 0 { world.meddle(any_resize(edit rng)) }
  if rng.below(5 * day) == 0 {
    awaited = knowledge.in_town(world.network).awaited()
    policy = Policy {
      subjects: rng.sample(Subject.all, Subject.all.size),
      rushed: rng.sample(awaited, min(awaited.size, 5)).map(request => request.id),
      copies: Copies.all[rng.below(Copies.all.size)],
      least_hours_saved: rng.between(12, 144),
      patience_days: rng.between(3, 30),
      are_lessons_first: rng.below(2) == 0,
    }
  }
}

// These requests, and news of that date from every place, in which files arrived at these hours.
pub fn knowing(
  requests: List<Request>,
  arrivals: List<(Cargo, Hour)> = [],
  written: Hour = 0,
) -> Knowledge {
  var shelf = Shelf()
  for (file, hour) in arrivals { shelf = shelf.adding(file, hour) }
  report = Report { written, receipts: Frozen.of(shelf) }
  Knowledge { requests, reports: List.filled(Place.all.size, report) }
}

// A count is read straight off a shelf, without the code that works out what the page shows.
pub data Count { awaited: Int = 0, waits: List<Int> = [] }

pub fn true_count(world: Winter, school: Place) -> Count {
  count(world.network.requests, school, world.network.shelf(school))
}

pub fn known_count(world: Winter, school: Place) -> Count {
  heard = world.network.requests.filter(request => world.network.has_arrived(:request(request)))
  count(heard, school, world.network.report(:library(town), school).receipts.value)
}

fn count(requests: [Request], school: Place, shelf: Shelf) -> Count {
  var found = Count {}
  for request in requests.filter(request => request.school == school) {
    times = request.parts().filter_map(part => shelf.arrivals.get(part))
    if times.size < request.book.parts {
      found.awaited += 1
    } else {
      found.waits.push((times.max() else 0) - request.asked)
    }
  }

  found
}
