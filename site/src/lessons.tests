import random
import ./calendar { date, spring, time }
import ./catalog { Book }
import ./helpers { knowing }
import ./policy { Policy }
import ./province { schools }
import ./setup { Setup }
import ./winter { Winter }

test "every third request that a school writes is for a lesson, whoever thought of it" {
  seed = each(0..3)
  var world = Winter(Setup { seed }), rng = random.new(seed)
  while world.now() < spring {
    world.run_until(world.now() + rng.between(1, 2 * day), Policy {})
    world.meddle(:wish(schools[rng.below(schools.size)], Book.all[rng.below(Book.all.size)]))
  }

  for school in schools {
    for at, request in world.network.requests.filter(request => request.school == school) {
      later = request.asked + day * if school == :urgamal { 10 } else { 7 }
      expect request.lesson.map(begins => "{date(begins)} {time(begins)}")
        == if (at + 1) % 3 == 0 { some("{date(later)} 09:00") } else { none }
    }
  }
}

const lesson = 7 * day + 9
const poems = Request { id: 1, school: :ider, book: :native_land, asked: 0, lesson }

// The book's first parts, each with one of these hours.
fn parts_at(hours: [Hour]) -> List<(Cargo, Hour)> {
  List.filled_by(hours.size, index => (Cargo.part(poems, index), hours[index]))
}

fn news(written: Hour, hours: [Hour]) -> Knowledge {
  knowing([poems], arrivals: parts_at(hours), written: written)
}

fn left_at(hours: [Hour]) -> Map<Cargo, Hour> { Map.of(parts_at(hours), entry => entry) }

test "a book is in time if its last part comes by the hour that the lesson begins" {
  expect was_in_time(poems, news(lesson, [50, lesson]), lesson) == true
  expect was_in_time(poems, news(lesson, [50]), lesson) == false
  expect was_in_time(poems, news(lesson + 1, [50, lesson + 1]), lesson + 1) == false
  expect was_in_time(poems, news(lesson - 1, [50, 60]), lesson - 1) is none
  expect was_in_time(Request { ..poems, lesson: none }, news(lesson, []), lesson) is none
}

test "a lesson is in time by its receipts, and missed by news that's dated after it" {
  (known, said) = each(
    (news(lesson, [50, lesson]), Verdict.in_time),
    (news(lesson + 1, [50, lesson + 1]), Verdict.missed),
    (news(lesson + 1, [50]), Verdict.missed),
    (news(lesson, [50]), Verdict.no_word),
  )

  expect verdict(poems, known, left_at([40, 40]), none, lesson + day) == said
}

test "a lesson that has begun is missed if a part hadn't left town before it" {
  (left, said) = each(
    (left_at([40, lesson - 1]), Verdict.no_word),
    (left_at([40, lesson]), Verdict.missed),
    (left_at([40]), Verdict.missed),
  )

  expect verdict(poems, news(0, []), left, :at(50, 50), lesson) == said
}

test "until then it's on course if the book is due by its hour, even with snow" {
  (due, said) = each(
    (Due.at(lesson, lesson), Verdict.on_course),
    (Due.at(50, lesson + 1), Verdict.at_risk),
    (Due.at(50, none), Verdict.at_risk),
    (Due.overdue, Verdict.at_risk),
    (Due.no_date, Verdict.at_risk),
  )

  expect verdict(poems, news(0, []), left_at([]), due, lesson - 1) == said
  expect verdict(Request { ..poems, lesson: none }, news(0, []), left_at([]), due, 0) is none
}
