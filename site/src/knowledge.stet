// One view of the province: the town's, which is out of date, or the truth.
import ./calendar { Hour, day }
import ./cargo { Cargo, Request }
import ./network { Network, Report }
import ./province { Place, town }

// News this old is pointed out.
pub const stale_hours = 5 * day

pub data Knowledge { requests: List<Request>, reports: List<Report> }

pub fn in_town(network: Network) -> Knowledge {
  Knowledge {
    requests: network.shelf(town).arrivals.map((file, _) => file.errand()),
    reports: Place.all.map(place => network.report(:library(town), place)),
  }
}

pub fn in_truth(network: Network) -> Knowledge {
  Knowledge {
    requests: network.requests,
    reports: Place.all.map(place => network.fresh_report(place)),
  }
}

// When the latest news of this place set out from it.
pub fn Knowledge.news_from(self, place: Place) -> Hour { @reports[Int(place)].written }

pub fn Knowledge.arrival(self, file: Cargo) -> Hour? {
  @reports[Int(file.destination())].receipts.arrivals.get(file)
}

pub fn Knowledge.has_arrived(self, file: Cargo) -> Bool { @arrival(file) is not none }

pub fn Knowledge.parts_arrived(self, request: Request) -> Int {
  request.parts().count(part => @has_arrived(part))
}

pub fn Knowledge.readable_since(self, request: Request) -> Hour? {
  @reports[Int(request.school)].receipts.readable_since(request)
}

pub fn Knowledge.is_awaited(self, request: Request) -> Bool {
  @readable_since(request) is none and @requests.has(request)
}

pub fn Knowledge.awaited(self) -> List<Request> {
  @requests.filter(request => @readable_since(request) is none)
}

pub fn Knowledge.awaited_at(self, school: Place) -> List<Request> {
  @requests.filter(request => request.school == school and @readable_since(request) is none)
}

pub fn Knowledge.readable_at(self, school: Place) -> List<Request> {
  @requests.filter(request => request.school == school and @readable_since(request) is not none)
}
