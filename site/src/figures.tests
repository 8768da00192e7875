import ./cargo { Cargo }
import ./network { Report }
import ./shelf { Shelf }

// Each of these books has two parts.
const poems = Request { id: 1, school: :otgon, book: :native_land, asked: 10 }
const essays = Request { id: 2, school: :otgon, book: :essays, asked: 20 }
const water = Request { id: 3, school: :otgon, book: :clean_water, asked: 30 }
const riddles = Request { id: 4, school: :otgon, book: :proverbs, asked: 150 }

const arrivals: List<(Cargo, Hour)> = [
  (:request(poems), 40), (:request(essays), 40), (:request(water), 45),
  (:part(poems, 0), 50), (:part(poems, 1), 70), (:part(essays, 0), 70),
  (:part(essays, 1), 160), (:part(water, 1), 160),
]

fn as_of(written: Hour) -> Knowledge {
  var shelf = Shelf()
  for (file, hour) in arrivals {
    if hour <= written { shelf = shelf.adding(file, hour) }
  }

  Knowledge {
    requests: [poems, essays, water, riddles].filter(request => request.asked <= written),
    reports: List.filled(Place.all.size, Report { written, receipts: Frozen.of(shelf) }),
  }
}

test "a school's row sets old news beside the truth" {
  row = school_row(:otgon, as_of(80), as_of(200), 200)
  expect row.news_age == 120
  expect (row.known_awaited, row.known_readable, row.known_wait) == (2, 1, some(60))
  expect (row.awaited, row.readable, row.wait) == (2, 2, some(100))
  expect school_row(:ider, as_of(80), as_of(200), 200).wait is none
}

test "a request's row has its stage, and its times so far" {
  rows =
    [poems, essays, water, riddles].map(request => request_row(request, as_of(80), as_of(200), 200))
  expect rows.map(row => row.stage) == [:confirmed, :unconfirmed, :open, :unheard]
  expect rows.map(row => (row.to_town, row.wait)) == [(30, 60), (20, 140), (15, 170), (50, 50)]
}
