const poems = Request { id: 1, school: :ider, book: :native_land, asked: 0 }
const slip = Cargo.request(poems)
const bus = Carrier.vehicle(:ider_bus)
const school = Carrier.library(:ider)
const office = Carrier.library(town)

fn Network.allow(edit self, steps: [Step]) {
  for step in steps { expect @apply(step) }
}

fn Network.refuse(edit self, steps: [Step]) {
  for step in steps { expect not @apply(step) }
}

fn Network.cross_valley(edit self) {
  @allow([:depart(:ider_bus, :ider_valley), :arrive(:ider_bus)])
}

test "a request is only handed to a bus that has arrived" {
  var network = Network(16)
  network.allow([:ask(poems)])
  network.refuse([
    :hand(school, bus, slip),
    :deliver(school, slip),
    :depart(:ider_bus, :north_pass),
  ])
  network.allow([:depart(:ider_bus, :ider_valley)])
  network.refuse([:hand(school, bus, slip)])
  network.allow([:arrive(:ider_bus), :hand(school, bus, slip)])
}

test "of two copies at one stop, only one can be erased" {
  var network = Network(16)
  network.allow([:ask(poems)])
  network.refuse([:erase(school, slip)])
  network.cross_valley()
  network.allow([:hand(school, bus, slip), :erase(school, slip)])
  network.refuse([:erase(bus, slip)])
}

test "a copy that's on the road, or at another stop, is no reason to erase a request" {
  var network = Network(16)
  network.cross_valley()
  network.allow([:ask(poems), :hand(school, bus, slip), :depart(:ider_bus, :north_pass)])
  network.refuse([:erase(school, slip), :erase(bus, slip)])
  network.allow([:arrive(:ider_bus)])
  network.refuse([:erase(school, slip), :erase(bus, slip)])
}

test "a school keeps a delivered request until the receipt comes back" {
  var network = Network(16)
  network.cross_valley()
  network.allow([:ask(poems), :hand(school, bus, slip)])
  network.cross_valley()
  network.allow([:deliver(bus, slip), :write_report(town), :pass_report(office, bus, town)])
  network.refuse([:erase(school, slip), :pass_report(bus, school, town)])
  network.allow([:erase(bus, slip)])
  network.cross_valley()
  network.refuse([:pass_report(school, bus, town)])
  network.allow([:pass_report(bus, school, town), :erase(school, slip)])
}

test "the town only loads real parts, of books that it has been asked for" {
  var network = Network(16)
  network.cross_valley()
  network.allow([:ask(poems), :hand(school, bus, slip)])
  network.cross_valley()
  network.refuse([:load(:ider_bus, poems, 0)])
  network.allow([:deliver(bus, slip), :load(:ider_bus, poems, 0)])
  network.refuse([:load(:ider_bus, poems, 2), :load(:dune_mail, poems, 1)])
}

test "a request can't be dated in the future" {
  var network = Network(16)
  early = Request { ..poems, asked: 1 }
  network.refuse([:ask(early)])
  network.allow([:tick, :ask(early)])
}

test "a list has the hour that it was written, and only a later one replaces it" {
  var network = Network(16)
  network.allow([:tick, :write_report(town), :pass_report(office, bus, town)])
  network.allow([:tick, :tick, :write_report(town)])
  network.refuse([:pass_report(bus, office, town)])
  expect network.report(bus, town).written == 1 and network.report(office, town).written == 3
  network.allow([:pass_report(office, bus, town)])
  network.refuse([:pass_report(office, bus, town)])
}

test "of two lists from the same hour, the longer one wins" {
  var network = Network(16)
  network.cross_valley()
  network.allow([:ask(poems), :hand(school, bus, slip), :tick])
  network.cross_valley()
  network.allow([:write_report(town), :pass_report(office, bus, town)])
  network.allow([:deliver(bus, slip), :write_report(town)])
  network.refuse([:pass_report(bus, office, town)])
  network.allow([:pass_report(office, bus, town)])
  expect network.has_receipt(bus, slip)
}
