import ./calendar { Hour }
import ./province { Road, town }

const atlas = Request { id: 1, school: :urgamal, book: :atlas, asked: 0 }
const poems = Request { id: 2, school: :yaruu, book: :native_land, asked: 0 }
const relay = Carrier.library(:yaruu)

fn drive_along(edit network: Network, line: Line, road: Road, now: Hour) {
  while network.now < now { network.apply(:tick) }
  :at(from) = network.position(:vehicle(line)) else panic("It's on the road.")
  to = if from == road.from { road.to } else { road.from }
  pick_up(edit network, line, from, [to])
  expect network.apply(:depart(line, road)) and network.apply(:arrive(line))
  _ = unload(edit network, line, to)
}

// Urgamal's request goes to town by way of Yaruu, and the North mail is filled with the atlas.
fn atlas_loaded() -> Network {
  var network = Network(64)
  network.apply(:ask(atlas))
  drive_along(edit network, :dune_mail, :south_dunes, 10)
  drive_along(edit network, :dune_mail, :north_dunes, 20)
  drive_along(edit network, :north_mail, :yaruu_valley, 30)
  drive_along(edit network, :north_mail, :yaruu_valley, 40)
  for index in 0..8 { expect network.apply(:load(:north_mail, atlas, index)) }
  network
}

test "a book changes trucks at Yaruu, and so does its receipt" {
  var network = atlas_loaded()
  drive_along(edit network, :north_mail, :yaruu_valley, 50)
  expect network.drive(relay).files == atlas.parts()
  drive_along(edit network, :dune_mail, :north_dunes, 60)
  expect network.shelf(:urgamal).readable_since(atlas) == 60
  expect network.drive(relay).used() == 0 and network.drive(:vehicle(:dune_mail)).used() == 0

  drive_along(edit network, :dune_mail, :north_dunes, 70)
  expect network.report(:library(town), :urgamal).written == 10
  expect not network.has_receipt(:library(town), :part(atlas, 0))
  drive_along(edit network, :north_mail, :yaruu_valley, 80)
  expect network.report(:library(town), :urgamal).written == 60
  expect network.has_receipt(:library(town), :part(atlas, 0))
}

test "a full truck gives up its last part to take a request" {
  var network = atlas_loaded()
  network.apply(:ask(poems))
  network.apply(:depart(:north_mail, :yaruu_valley))
  network.apply(:arrive(:north_mail))
  pick_up(edit network, :north_mail, :yaruu, [town])
  expect network.drive(:vehicle(:north_mail)).files == atlas.parts()[..7] + [Cargo.request(poems)]
  expect network.holds(relay, :request(poems))
}

test "a full school trades a part for a request, and nothing is erased" {
  var network = atlas_loaded()
  drive_along(edit network, :north_mail, :yaruu_valley, 50)
  stars = Request { id: 3, school: :urgamal, book: :stars, asked: 0 }
  network.apply(:ask(stars))

  // The Dune mail fetches the request without taking on the atlas first.
  expect network.apply(:depart(:dune_mail, :north_dunes)) and network.apply(:arrive(:dune_mail))
  drive_along(edit network, :dune_mail, :north_dunes, 60)
  expect network.drive(relay).files == atlas.parts()[1..] + [Cargo.request(stars)]
  expect network.drive(:vehicle(:dune_mail)).files == [:part(atlas, 0)]
  drive_along(edit network, :dune_mail, :north_dunes, 70)
  expect network.shelf(:urgamal).readable_since(atlas) == 70
}

test "wiping a drive spares the only copy of a request" {
  var network = atlas_loaded()
  network.apply(:ask(poems))
  drive_along(edit network, :north_mail, :yaruu_valley, 50)

  // The request left room for seven of the eight parts.
  expect network.drive(:vehicle(:north_mail)).files == [:part(atlas, 7)]
  expect network.drive(relay).files == [Cargo.request(poems)] + atlas.parts()[..7]
  wipe(edit network, relay)
  expect network.drive(relay).files == [:request(poems)]
}
