// The places are real ones in Zavkhan province. Their positions, the roads and the lines are
// invented.

// x and y are on a map that's 1000 wide and 600 high.
pub table Place    | label: Str         | x: F64 | y: F64 {
  uliastai         | "Uliastai"         | 490.0  | 315.0
  ider             | "Ider"             | 655.0  | 230.0
  tosontsengel     | "Tosontsengel"     | 885.0  | 105.0
  yaruu            | "Yaruu"            | 440.0  | 125.0
  urgamal          | "Urgamal"          | 100.0  | 205.0
  aldarkhaan       | "Aldarkhaan"       | 270.0  | 410.0
  shiluustei       | "Shilüüstei"       | 500.0  | 520.0
  tsagaankhairkhan | "Tsagaankhairkhan" | 665.0  | 400.0
  otgon            | "Otgon"            | 900.0  | 485.0
}

pub const town = Place.uliastai
pub const schools: List<Place> = Place.all.filter(place => place != town)

// A storm shuts a road with this chance, and it then takes this long to clear after the snow stops.
pub table Terrain | label: Str      | shut_percent: Int | clearing_hours: Int {
  valley          | "Valley road"   | 15                | 12
  steppe          | "Open steppe"   | 30                | 24
  pass            | "Mountain pass" | 85                | 120
}

pub table Road | from: Place       | to: Place         | hours: Int | terrain: Terrain {
  ider_valley  | :uliastai         | :ider             | 5          | :valley
  north_pass   | :ider             | :tosontsengel     | 8          | :pass
  yaruu_valley | :uliastai         | :yaruu            | 7          | :valley
  lake_road    | :yaruu            | :tosontsengel     | 15         | :valley
  west_road    | :uliastai         | :aldarkhaan       | 8          | :steppe
  south_dunes  | :aldarkhaan       | :urgamal          | 11         | :steppe
  north_dunes  | :urgamal          | :yaruu            | 13         | :steppe
  foothills    | :uliastai         | :tsagaankhairkhan | 5          | :valley
  otgon_pass   | :tsagaankhairkhan | :otgon            | 9          | :pass
  south_road   | :uliastai         | :shiluustei       | 8          | :valley
  river_road   | :shiluustei       | :otgon            | 14         | :valley
}

pub fn Road.label(self) -> Text { "{@from.label} – {@to.label}" }

// Each line has one vehicle, which sets out at `first_hour` and then every `every_days` days.
pub table Line | label: Str   | is_bus: Bool | first_hour: Int | every_days: Int {
  ider_bus     | "Ider bus"   | true         | 31              | 3
  otgon_bus    | "Otgon bus"  | true         | 9               | 3
  west_bus     | "West bus"   | true         | 58              | 3
  north_mail   | "North mail" | false        | 32              | 4
  south_mail   | "South mail" | false        | 79              | 4
  dune_mail    | "Dune mail"  | false        | 6               | 4
}

// A vehicle drives out along these roads, and home again by the same ones.
pub fn Line.roads(self) -> List<Road> {
  match self {
    :ider_bus => [:ider_valley, :north_pass]
    :otgon_bus => [:foothills, :otgon_pass]
    :west_bus => [:west_road]
    :north_mail => [:yaruu_valley, :lake_road]
    :south_mail => [:south_road, :river_road]
    :dune_mail => [:south_dunes, :north_dunes]
  }
}

pub fn Line.home(self) -> Place { @roads()[0].from }

pub fn Line.calls_at(self, place: Place) -> Bool {
  @roads().any(road => road.from == place or road.to == place)
}

pub data Leg { road: Road, from: Place, to: Place }

// The legs of a whole trip, out and back.
pub fn Line.legs(self) -> List<Leg> {
  out = @roads().map(road => Leg { road, from: road.from, to: road.to })
  back = @roads().reversed().map(road => Leg { road, from: road.to, to: road.from })
  out + back
}

// The stops from the end of this leg on, until the vehicle is back where the leg began.
pub fn Line.stops_before_return(self, leg: Int) -> List<Place> {
  legs = @legs()
  stops = legs[leg..].map(later => later.to)
  stops[..(stops.find(legs[leg].from) else stops.size)]
}

expect Line.ider_bus.stops_before_return(1) == [:tosontsengel]
expect Line.ider_bus.stops_before_return(2) == [:ider, :uliastai]

test "every trip is unbroken, and ends where it began" (line: Line) {
  var place = line.home()
  for leg in line.legs() {
    expect leg.from == place
    place = leg.to
  }

  expect place == line.home()
}

// So two vehicles can only meet at a stop, and another line always means another road.
test "each road belongs to just one line" (road: Road) {
  expect Line.all.count(line => line.roads().has(road)) == 1
}
