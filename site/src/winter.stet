// One winter in the province, and all that changes it. Each hour the schools write their requests
// and the vehicles drive their lines, and between hours she may meddle.
import ./calendar { Hour, daylight_from }
import ./cargo { Cargo, Request }
import ./catalog { Book }
import ./demand
import ./dispatcher { Dispatcher }
import ./journal { Journal }
import ./lessons
import ./loading
import ./meeting
import ./mischief { Mischief }
import ./network {
  Carrier, Network, forgets_nothing, have_same_sizes, is_after_resizing, only_adds,
}
import ./policy { Policy }
import ./province { Leg, Line, Place, town }
import ./setup { Setup }
import ./timetable { after_rest, drop_off, next_departure }
import ./weather { Weather }
import ./wishes { Wishes }

// A vehicle is driving this leg of its trip, or waiting to, from `since` until `until`.
pub data Trip {
  leg: Int = 0,
  set_out: Hour = 0,
  since: Hour = 0,
  until: Hour,
  is_snowed_in: Bool = false,
}

pub type Winter {
  pub readonly network: Network,
  pub readonly weather: Weather,
  pub readonly journal: Journal = Journal {},
  pub readonly dispatcher: Dispatcher = Dispatcher(),
  trips: List<Trip>,
  wishes: Wishes,
}
  claim @trips.size == Line.all.size
  // No wish is left among the future ones once its hour has come.
  claim every wish in @wishes.future { wish.asked > @network.now }
  // A part only reaches its school after the hour at which the ledger says that it first left town.
  claim every part: Cargo {
    if part is :part(_, _) and @network.shelf(part.destination()).arrivals.get(part) is some(hour) {
      @dispatcher.first_left.get(part) is some(left) and left < hour
    }
  }
  // That's because it spends the rest of that hour on the road.
  claim every carrier: Carrier {
    every part: Cargo {
      if part is :part(_, _) and @network.holds(carrier, part) {
        @dispatcher.first_left.get(part) is some(left)
          and left <= @network.now
          and (left < @network.now
            or (carrier is :vehicle(line)
              and @network.position(carrier) is :driving(_, _)
              and @trips[Int(line)].until > @network.now))
      }
    }
  }
  claim every _, left in @dispatcher.first_left { left <= @network.now }

pub fn Winter.new(setup: Setup) -> Winter {
  var wishes = Wishes { future: demand.wishes(setup.seed) }
  wishes.ask_until(0)
  Winter {
    network: Network(setup.drives.megabytes),
    weather: Weather(setup.seed, setup.severity),
    trips: Line.all.map(line => Trip { until: line.first_hour }),
    wishes,
  }
}

pub fn Winter.now(self) -> Hour { @network.now }

pub fn Winter.trip(self, line: Line) -> Trip { @trips[Int(line)] }

pub fn Winter.run_until(edit self, hour: Hour, policy: Policy) {
  claim is_played_on(old self, self)

  while @now() < hour {
    invariant is_played_on(old self, self)

    @network.apply(:tick)
    @wishes.ask_until(@network.now)
    @write_requests()
    for line in Line.all { @run_line(line, policy) }
  }
}

pub fn Winter.has_asked(self, school: Place, book: Book) -> Bool {
  @network.requests.any(request => request.school == school and request.book == book)
    or @is_waiting_for_room(school, book)
}

// Whether the book has been asked for, by her or by the pupils, but the request isn't written yet.
pub fn Winter.is_waiting_for_room(self, school: Place, book: Book) -> Bool {
  @wishes.waiting().any(wish => wish.school == school and wish.book == book)
}

// A wish that doesn't fit on the school's drive is tried again each hour.
fn Winter.write_requests(edit self) {
  claim is_played_on(old self, self)

  for wish in @wishes.waiting() {
    invariant is_played_on(old self, self)

    request = lessons.as_written(wish, @network.requests)
    erased = meeting.make_room(edit @network, :library(wish.school), request)
    if erased is some(part) { @journal.add(@now(), wish.school, :made_room(part)) }
    if @network.apply(:ask(request)) { @wishes.remove(wish.id) }
  }
}

fn Winter.run_line(edit self, line: Line, policy: Policy) {
  claim is_played_on(old self, self)

  trip = @trip(line)
  is_driving = @network.position(:vehicle(line)) is :driving(_, _)
  if (is_driving or trip.leg > 0) and next_departure(line, @now()) == @now() {
    @journal.add(@now(), line.home(), :missed_trip(line))
  }

  if @now() < trip.until { return }
  leg = line.legs()[trip.leg]
  if is_driving {
    @arrive(line, leg.to, policy)
  } else if @weather.is_shut(leg.road, @now()) {
    @wait_for_road(line, leg)
  } else {
    @depart(line, leg, policy)
  }
}

// Snow cancels a trip that hasn't begun. One that has is held up until the road is cleared.
fn Winter.wait_for_road(edit self, line: Line, leg: Leg) {
  require @network.position(:vehicle(line)) is :at(_)

  now = @now()
  edit trip = @trips[Int(line)]
  if trip.leg == 0 {
    @journal.add(now, leg.from, :canceled(line, leg.road))
    trip.until = next_departure(line, now + 1)
  } else {
    if not trip.is_snowed_in { @journal.add(now, leg.from, :snowed_in(line, leg.road)) }
    trip.is_snowed_in = true
    trip.until = daylight_from(now + 1)
  }
}

fn Winter.depart(edit self, line: Line, leg: Leg, policy: Policy) {
  require @network.position(:vehicle(line)) is :at(_)
  require leg.from == leg.road.from or leg.from == leg.road.to
  claim is_played_on(old self, self)

  (trip, now) = (@trip(line), @now())
  meeting.swap_news(edit @network, leg.from)

  // Once a part is loaded, a winter's claims don't hold again until the vehicle has left. The
  // prover takes far longer over that gap unless it's led across, from this last point at which
  // they do.
  spec ready = self
  prove is_played_on(old self, ready)

  if leg.from == town {
    plan = loading.plan(self, line, now, policy)
    loading.load(edit @network, edit @dispatcher, line, plan)
    @journal.add(now, town, :loaded(line, plan))
  } else {
    ahead = line.stops_before_return(trip.leg)
    for part in meeting.pick_up(edit @network, line, leg.from, ahead) {
      @journal.add(now, leg.from, :made_room(part))
    }
  }

  // Taking files on has only added to the network and to the ledger, as `comes_after` needs.
  prove forgets_nothing(old @network, @network)
  prove only_adds(old @dispatcher.first_left, @dispatcher.first_left, now)

  // It has put nothing on a shelf, so the ledger already had each part that's there.
  prove every part: Cargo {
    if part is :part(_, _) and @network.shelf(part.destination()).arrivals.get(part) is some(hour) {
      ready.dispatcher.first_left.get(part) is some(left) and left < hour
    }
  }

  @network.apply(:depart(line, leg.road))
  set_out = if trip.leg == 0 { now } else { trip.set_out }
  @trips[Int(line)] = Trip { leg: trip.leg, set_out, since: now, until: now + leg.road.hours }
}

fn Winter.arrive(edit self, line: Line, stop: Place, policy: Policy) {
  require @trip(line).until <= @now()
  claim is_played_on(old self, self)

  @network.apply(:arrive(line))
  kept = copy @network.drive(:library(stop)).files
  (delivered, erased) = meeting.unload(edit @network, line, stop)
  for part in erased { @journal.add(@now(), stop, :made_room(part)) }
  cleared = kept.count(file => @network.has_receipt(:library(stop), file))
  if cleared > 0 { @journal.add(@now(), stop, :cleared(cleared)) }
  if stop == town { @come_home(line, delivered.size, policy) }
  for request in Set.of(delivered.map(file => file.errand())) {
    if @network.shelf(stop).can_read(request) {
      @journal.add(@now(), stop, :became_readable(request))
    }
  }

  now = @now()
  edit trip = @trips[Int(line)]
  trip.leg = (trip.leg + 1) % line.legs().size
  trip.since = now
  trip.until = if trip.leg == 0 { next_departure(line, now + 1) } else { after_rest(now) }
}

// Unloading in town erases all that has a receipt. A part that's left found no room at the school
// where it was to change vehicles.
fn Winter.come_home(edit self, line: Line, new_requests: Int, policy: Policy) {
  require @network.position(:vehicle(line)) == :at(town)
  claim is_played_on(old self, self) and @now() == old @now() and @trips == old @trips
  claim @network.position(:vehicle(line)) == :at(town)

  // The journal says that just those parts came back that the town took off the vehicle.
  claim @journal.entries.size == old @journal.entries.size + 1
  claim @journal.entries.last() is some(entry)
    and entry.place == town
    and entry.event is :came_home(home, _, parts)
    and home == line
    and every file: Cargo { parts.has(file) == old @network.holds(:vehicle(line), file) }

  brought_back = Map.of(@network.drive(:vehicle(line)).files, part => {
    (part, drop_off(line, part.destination()) else panic("The part went the wrong way."))
  })

  @dispatcher.note_return(line, brought_back, @now(), policy)
  meeting.wipe(edit @network, :vehicle(line))
  @journal.add(@now(), town, :came_home(line, new_requests, brought_back))
}

pub fn Winter.meddle(edit self, mischief: Mischief) {
  claim comes_after(old self, self)
  claim if mischief is :resize(carrier, megabytes) {
    is_resized_if_it_fits(old self, self, carrier, megabytes)
  } else {
    have_same_sizes(old @network, @network)
  }

  // Asking again changes nothing, even while the first request is waiting for room.
  claim if mischief is :wish(school, book) {
    every request in old @network.requests + old @wishes.pupils_waiting + old @wishes.hers_waiting {
      request.school != school or request.book != book or identical(self, old self)
    }
  }

  match mischief {
    :blizzard(road) => @weather.add_blizzard(road, @now())
    :wipe(carrier) => meeting.wipe(edit @network, carrier)
    :resize(carrier, megabytes) => @network.apply(:resize(carrier, megabytes))
    :wish(school, book) => {
      if @has_asked(school, book) { return }
      @wishes.add_hers(Request { id: demand.request_id(school, book), school, book, asked: @now() })
      @write_requests()
    }
  }
}

// The rest of this file defines the words that the claims above use.

// Whether the later winter has forgotten nothing, and has only added what happened since.
pub spec fn comes_after(earlier: Winter, later: Winter) -> Bool {
  forgets_nothing(earlier.network, later.network)
    and only_adds(earlier.dispatcher.first_left, later.dispatcher.first_left, earlier.now())
}

// Left to itself, a winter also keeps every drive's size.
spec fn is_played_on(earlier: Winter, later: Winter) -> Bool {
  comes_after(earlier, later) and have_same_sizes(earlier.network, later.network)
}

// Nothing changes but this one drive's size, and not even that if its files wouldn't fit.
pub spec fn is_resized_if_it_fits(
  before: Winter,
  after: Winter,
  carrier: Carrier,
  megabytes: Size,
) -> Bool {
  if before.network.drive(carrier).used() > megabytes { return identical(after, before) }
  is_after_resizing(before.network, after.network, carrier, megabytes)
    and identical(after.trips, before.trips)
    and identical(after.weather, before.weather)
    and identical(after.journal, before.journal)
    and identical(after.dispatcher, before.dispatcher)
    and identical(after.wishes, before.wishes)
}
