// Plays winters without the page, and reads answers straight off their shelves. None of this uses
// the code that works out what the page shows. page_helpers.tests has the steps on the page.
import random
import ./calendar { day, opening, spring }
import ./cargo { Request }
import ./network { Carrier }
import ./policy { Policy }
import ./province { Line, Place, town }
import ./shelf { Shelf }
import ./winter { Mischief, Winter, first_setup, sizes_to_try }

pub const carriers: List<Carrier> =
  Place.all.map(place => Carrier.library(place)) + Line.all.map(line => Carrier.vehicle(line))

pub fn world_after(days: Int, policy: Policy = Policy {}) -> Winter {
  var world = Winter(first_setup)
  world.run_until(opening, Policy {})
  world.run_until(min(opening + days * day, spring), policy)
  world
}

// A change of size at any school or vehicle. The files may not fit.
pub fn any_resize(edit rng: random.Rng) -> Mischief {
  :resize(carriers[1 + rng.below(carriers.size - 1)], sizes_to_try[rng.below(sizes_to_try.size)])
}

pub data Count { awaited: Int = 0, waits: List<Int> = [] }

pub fn true_count(world: Winter, school: Place) -> Count {
  count(world.network.requests, school, world.network.shelf(school))
}

pub fn known_count(world: Winter, school: Place) -> Count {
  heard = world.network.requests.filter(request => world.network.has_arrived(:request(request)))
  count(heard, school, world.network.report(:library(town), school).receipts.value)
}

fn count(requests: [Request], school: Place, shelf: Shelf) -> Count {
  var found = Count {}
  for request in requests.filter(request => request.school == school) {
    times = request.parts().filter_map(part => shelf.arrivals.get(part))
    if times.size < request.book.parts {
      found.awaited += 1
    } else {
      found.waits.push((times.max() else 0) - request.asked)
    }
  }

  found
}
