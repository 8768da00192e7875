// What the town can know of a winter. The proofs that it goes by nothing else are in loading.stet,
// outlook.stet and sight.stet.
import ./network { Carrier, Network }
import ./province { Line, Place, Road, town }
import ./winter { Winter }

// Whether two winters agree on all that the town can know: the clock, the radio, its own roads,
// shelf and ledger, the carriers that are in town, and when its vehicles set out. They may differ
// in all else.
pub spec fn look_alike_in_town(a: Winter, b: Winter) -> Bool {
  a.now() == b.now()
    and identical(a.weather.forecast(a.now()), b.weather.forecast(b.now()))
    and identical(a.network.shelf(town), b.network.shelf(town))
    and identical(a.dispatcher, b.dispatcher)
    and (every road: Road {
      road.from != town or a.weather.is_shut(road, a.now()) == b.weather.is_shut(road, b.now())
    })
    and (every carrier: Carrier { is_alike_in_town(carrier, a.network, b.network) })
    and every line: Line {
      (line.home() != town or a.trip(line).set_out == b.trip(line).set_out)
        and (a.network.position(:vehicle(line)) != :at(town) or a.trip(line) == b.trip(line))
    }
}

pub spec fn is_alike_in_town(carrier: Carrier, a: Network, b: Network) -> Bool {
  is_in_town = a.position(carrier) == :at(town)
  is_in_town == (b.position(carrier) == :at(town))
    and a.drive(carrier).capacity == b.drive(carrier).capacity
    and if is_in_town {
      identical(a.drive(carrier), b.drive(carrier)) and every about: Place {
        identical(a.report(carrier, about), b.report(carrier, about))
      }
    }
}
