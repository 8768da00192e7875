import ./cargo { Cargo }
import ./helpers { knowing }

// Each of these books has two parts.
const poems = Request { id: 1, school: :otgon, book: :native_land, asked: 10 }
const essays = Request { id: 2, school: :otgon, book: :essays, asked: 20 }
const water = Request { id: 3, school: :otgon, book: :clean_water, asked: 30 }
const riddles = Request { id: 4, school: :otgon, book: :proverbs, asked: 150 }

const early_arrivals: List<(Cargo, Hour)> = [
  (:request(poems), 40), (:request(essays), 40), (:request(water), 45),
  (:part(poems, 0), 50), (:part(poems, 1), 70), (:part(essays, 0), 70),
]

const old_news = knowing([poems, essays, water], arrivals: early_arrivals, written: 80)

const present = knowing(
  [poems, essays, water, riddles],
  arrivals: early_arrivals + [(Cargo.part(essays, 1), 160), (:part(water, 1), 160)],
  written: 200,
)

test "a school's row sets old news beside the truth" {
  row = school_row(:otgon, old_news, present, 200)
  expect row.news_age == 120
  expect (row.known_awaited, row.known_readable, row.known_wait) == (2, 1, some(60))
  expect (row.awaited, row.readable, row.wait) == (2, 2, some(100))
  expect school_row(:ider, old_news, present, 200).wait is none
}

test "a request's row has its stage, and its times so far" {
  rows =
    [poems, essays, water, riddles].map(request => request_row(request, old_news, present, 200))
  expect rows.map(row => row.stage) == [:confirmed, :unconfirmed, :open, :unheard]
  expect rows.map(row => (row.to_town, row.wait)) == [(30, 60), (20, 140), (15, 170), (50, 50)]
}
