// Which requests are for lessons, and whether their books come in time.
import ./calendar { Hour, day }
import ./cargo { Cargo, Request }
import ./due { Due }
import ./knowledge { Knowledge }

const lesson_time = 9

// The request as its school writes it, after all those that have been written so far.
pub fn as_written(wish: Request, written: [Request]) -> Request {
  spec number = written.count(request => request.school == wish.school) + 1
  claim result == Request { ..wish, lesson: result.lesson }
  claim (result.lesson is not none) == (number % 3 == 0)
  claim if result.lesson is some(begins) and wish.asked >= 0 {
    begins % 24 == 9
      and begins / 24 - wish.asked / 24 == if wish.school == :urgamal { 10 } else { 7 }
  }

  is_third = written.count(request => request.school == wish.school) % 3 == 2
  days = if wish.school == :urgamal { 10 } else { 7 }
  begins = (wish.asked / day + days) * day + lesson_time
  Request { ..wish, lesson: if is_third { begins } else { none } }
}

fn is_readable_by(request: Request, hour: Hour, seen: Knowledge) -> Bool {
  seen.readable_since(request) is some(since) and since <= hour
}

// Whether the book really was in time. It's none unless the request has a lesson that has begun.
pub fn was_in_time(request: Request, truth: Knowledge, now: Hour) -> Bool? {
  begins = try request.lesson
  if now < begins { none } else { is_readable_by(request, begins, truth) }
}

pub table Verdict | label: Str {
  in_time         | "In time"
  missed          | "Missed"
  no_word         | "No word yet"
  on_course       | "On course"
  at_risk         | "At risk"
}

// What the town makes of a lesson. `first_left` has the hour at which each part first left town,
// and a book has no due time once it's confirmed.
pub fn verdict(
  request: Request,
  known: Knowledge,
  first_left: Map<Cargo, Hour>,
  due: Due?,
  now: Hour,
) -> Verdict? {
  claim (result is none) == (request.lesson is none)
  claim if request.lesson is some(lesson) {
    is_confirmed = every part in request.parts() {
      known.arrival(part) is some(hour) and hour <= lesson
    }

    was_held = any part in request.parts() { (first_left.get(part) else lesson) >= lesson }
    is_due = due is some(:at(_, some(with_snow))) and with_snow <= lesson
    result
      == if is_confirmed and request.asked <= lesson {
        Verdict.in_time
      } else if known.news_from(request.school) > lesson or (now >= lesson and was_held) {
        :missed
      } else if now >= lesson {
        :no_word
      } else if is_due {
        :on_course
      } else {
        :at_risk
      }
  }

  begins = try request.lesson
  if is_readable_by(request, begins, known) { return :in_time }
  if known.news_from(request.school) > begins { return :missed }
  if now >= begins {
    have_all_left =
      request.parts().all(part => first_left.get(part) is some(left) and left < begins)
    return if have_all_left { :no_word } else { :missed }
  }

  if due is some(:at(_, some(with_snow))) and with_snow <= begins { :on_course } else { :at_risk }
}
