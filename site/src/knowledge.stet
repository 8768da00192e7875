// One view of the province: the town's, which is out of date, or the truth.
import ./calendar { Hour, day }
import ./cargo { Cargo, Request }
import ./network { Network, Report }
import ./province { Place, town }
import ./shelf { Shelf }

// News this old is pointed out.
pub const stale_hours = 5 * day

pub data Knowledge { requests: List<Request>, reports: List<Report> }
  where reports.size == Place.all.size

pub fn in_town(network: Network) -> Knowledge {
  claim every request: Request {
    result.requests.has(request) == network.has_arrived(:request(request))
  }

  claim every place: Place {
    identical(result.reports[Int(place)], network.report(:library(town), place))
  }

  Knowledge {
    requests: network.shelf(town).arrivals.map((file, _) => file.errand()),
    reports: Place.all.map(place => network.report(:library(town), place)),
  }
}

pub fn in_truth(network: Network) -> Knowledge {
  claim result.requests == network.requests
  claim every file: Cargo {
    result.arrival(file) == network.shelf(file.destination()).arrivals.get(file)
  }

  Knowledge {
    requests: network.requests,
    reports: Place.all.map(place => network.fresh_report(place)),
  }
}

// When the latest news of this place set out from it.
pub fn Knowledge.news_from(self, place: Place) -> Hour { @reports[Int(place)].written }

pub fn Knowledge.arrival(self, file: Cargo) -> Hour? {
  @reports[Int(file.destination())].receipts.arrivals.get(file)
}

pub fn Knowledge.has_arrived(self, file: Cargo) -> Bool { @arrival(file) is not none }

pub fn Knowledge.parts_arrived(self, request: Request) -> Int {
  request.parts().count(part => @has_arrived(part))
}

pub fn Knowledge.readable_since(self, request: Request) -> Hour? {
  @reports[Int(request.school)].receipts.readable_since(request)
}

pub fn Knowledge.is_awaited(self, request: Request) -> Bool {
  @readable_since(request) is none and @requests.has(request)
}

pub fn Knowledge.awaited(self) -> List<Request> {
  @requests.filter(request => @readable_since(request) is none)
}

pub fn Knowledge.awaited_at(self, school: Place) -> List<Request> {
  @requests.filter(request => request.school == school and @readable_since(request) is none)
}

pub fn Knowledge.readable_at(self, school: Place) -> List<Request> {
  @requests.filter(request => request.school == school and @readable_since(request) is not none)
}

// The age of the coordinator's news is honest. She knows of all that reached a school before its
// date, with the right times, and of nothing since.
pub proof fn news_is_as_old_as_it_says(network: Network, file: Cargo) {
  spec known = in_town(network)
  spec date = known.news_from(file.destination())
  claim 0 <= date <= network.now
  claim known.has_arrived(file) == (known.arrival(file) is not none)
  claim match in_truth(network).arrival(file) {
    some(hour) if hour < date => known.arrival(file) == hour
    some(hour) if hour == date => (known.arrival(file) else hour) == hour
    else => known.arrival(file) is none
  }
}

// A delivery time runs from the request to the hour at which its last part came.
pub proof fn delivery_ends_with_the_last_part(network: Network, request: Request) {
  spec truth = in_truth(network)
  claim match truth.readable_since(request) {
    none => any index in 0..request.book.parts { truth.arrival(:part(request, index)) is none }
    some(since) => request.asked <= since <= network.now
      and (any index in 0..request.book.parts { truth.arrival(:part(request, index)) == since })
      and every index in 0..request.book.parts {
        truth.arrival(:part(request, index)) is some(hour) and hour <= since
      }
  }
}

// The coordinator hears of a delivery once her news is later than it, and she hears the true time.
pub proof fn a_confirmed_delivery_is_true(network: Network, request: Request) {
  spec known = in_town(network)
  spec since = in_truth(network).readable_since(request)
  claim known.readable_since(request) is none or known.readable_since(request) == since
  claim if since is some(hour) and hour < known.news_from(request.school) {
    known.readable_since(request) == since
  }

  same_parts_same_time(
    network.report(:library(town), request.school).receipts.value,
    network.shelf(request.school),
    request,
  )
}

proof fn same_parts_same_time(list: Shelf, shelf: Shelf, request: Request) {
  require every file: Cargo {
    not list.has(file) or list.arrivals.get(file) == shelf.arrivals.get(file)
  }

  claim list.readable_since(request) is none
    or list.readable_since(request) == shelf.readable_since(request)
}
