// Plays the first winter without the page, and reads answers straight off its shelves. None of this
// uses the code that works out what the page shows.
import random
import test_tabs { BrowserTab, css, open_blank_tab, open_tab }
import ./calendar { day, opening, spring }
import ./cargo { Request }
import ./network { Carrier }
import ./policy { Policy }
import ./province { Line, Place, town }
import ./shelf { Shelf }
import ./winter { Mischief, Winter, first_setup, sizes_to_try }

pub const carriers: List<Carrier> =
  Place.all.map(place => Carrier.library(place)) + Line.all.map(line => Carrier.vehicle(line))

pub fn paused_after(days: Int) -> BrowserTab {
  tab = open_tab("/")
  tab.click("Pause")
  skip_days(tab, days)
  tab
}

// A visit that finds this saved winter.
pub fn resumed(saved: Str) -> BrowserTab {
  tab = open_blank_tab()
  tab.store(:local, "winter", saved)
  tab.visit("/")
  tab
}

pub fn skip_days(tab: BrowserTab, days: Int) {
  for _ in 0..days { tab.click("Next day") }
}

pub fn totals(tab: BrowserTab) -> List<Text> { tab.texts(css("[role=status] dd")) }

// What the town's queue says of a book. The school's own list has to agree, if it has the book.
pub fn prospects(tab: BrowserTab, title: Str, school: Place) -> List<Text> {
  lines = css("li:has([aria-label='Rush {title} to {school.label}']) .prospects p")
  tab.press_in("{school.label} school", "enter")
  at_school = tab.texts(lines)
  tab.press_in("Uliastai library", "enter")
  is_awaited = tab.attribute("As you know it", "aria-pressed") == "true" or at_school != []
  if is_awaited { expect at_school == tab.texts(lines) }
  tab.texts(lines)
}

pub fn world_after(days: Int, policy: Policy = Policy {}) -> Winter {
  var world = Winter(first_setup)
  world.run_until(opening, Policy {})
  world.run_until(min(opening + days * day, spring), policy)
  world
}

// A change of size at any school or vehicle. The files may not fit.
pub fn any_resize(edit rng: random.Rng) -> Mischief {
  :resize(carriers[1 + rng.below(carriers.size - 1)], sizes_to_try[rng.below(sizes_to_try.size)])
}

pub data Count { awaited: Int = 0, waits: List<Int> = [] }

pub fn true_count(world: Winter, school: Place) -> Count {
  count(world.network.requests, school, world.network.shelf(school))
}

pub fn known_count(world: Winter, school: Place) -> Count {
  heard = world.network.requests.filter(request => world.network.has_arrived(:request(request)))
  count(heard, school, world.network.report(:library(town), school).receipts.value)
}

fn count(requests: [Request], school: Place, shelf: Shelf) -> Count {
  var found = Count {}
  for request in requests.filter(request => request.school == school) {
    times = request.parts().filter_map(part => shelf.arrivals.get(part))
    if times.size < request.book.parts {
      found.awaited += 1
    } else {
      found.waits.push((times.max() else 0) - request.asked)
    }
  }

  found
}
