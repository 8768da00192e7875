import random
import ./calendar { date, spring, time }
import ./catalog { Book }
import ./knowledge
import ./network { Report }
import ./policy { Policy }
import ./province { Place, schools }
import ./shelf { Shelf }
import ./winter { Setup, Winter }

test "every third request that a school writes is for a lesson, whoever thought of it" {
  seed = each(0..3)
  var world = Winter(Setup { seed }), rng = random.new(seed)
  while world.now() < spring {
    world.run_until(world.now() + rng.between(1, 2 * day), Policy {})
    world.meddle(:wish(schools[rng.below(schools.size)], Book.all[rng.below(Book.all.size)]))
  }

  for school in schools {
    for at, request in world.network.requests.filter(request => request.school == school) {
      later = request.asked + day * if school == :urgamal { 10 } else { 7 }
      expect request.lesson.map(begins => "{date(begins)} {time(begins)}")
        == if (at + 1) % 3 == 0 { some("{date(later)} 09:00") } else { none }
    }
  }
}

const lesson = 7 * day + 9
const poems = Request { id: 1, school: :ider, book: :native_land, asked: 0, lesson }

// News of the given date, in which the book's first parts arrived at these hours.
fn news(written: Hour, arrivals: [Hour]) -> Knowledge {
  var shelf = Shelf()
  for index, hour in arrivals { shelf = shelf.adding(:part(poems, index), hour) }
  report = Report { written, receipts: Frozen.of(shelf) }
  Knowledge { requests: [poems], reports: List.filled(Place.all.size, report) }
}

test "a book is in time if its last part comes by the hour that the lesson begins" {
  expect was_in_time(poems, news(lesson, [50, lesson]), lesson) == true
  expect was_in_time(poems, news(lesson, [50]), lesson) == false
  expect was_in_time(poems, news(lesson + 1, [50, lesson + 1]), lesson + 1) == false
  expect was_in_time(poems, news(lesson - 1, [50, 60]), lesson - 1) is none
  expect was_in_time(Request { ..poems, lesson: none }, news(lesson, []), lesson) is none
}
