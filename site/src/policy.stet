// What the coordinator gets to decide.
import ./calendar { Hour, day }
import ./cargo { Request }
import ./catalog { Subject }

// Each place further down her list of subjects counts as having asked this much later. So an old
// request for stories still gets its turn.
pub const days_per_rank = 4

pub table Copies | label: Str {
  single         | "Never"
  worthwhile     | "When worthwhile"
  always         | "Always"
}

pub data Slider { low: Int, high: Int, step: Int }

pub const hours_saved_slider = Slider { low: 12, high: 144, step: 12 }
pub const patience_slider = Slider { low: 3, high: 30, step: 1 }

pub fn Slider.offers(self, value: Int) -> Bool {
  @low <= value <= @high and (value - @low) % @step == 0
}

pub data Policy {
  subjects: List<Subject> = Subject.all,
  rushed: List<Int> = [],  // These are requests' ids.
  copies: Copies = :worthwhile,
  least_hours_saved: Int = 24,
  patience_days: Int = 12,
  are_lessons_first: Bool = false,
}

pub fn Policy.is_rushed(self, request: Request) -> Bool { @rushed.has(request.id) }

// At this hour, requests are served in the order of this key.
pub fn Policy.turn(self, request: Request, hour: Hour) -> (Int, Hour, Hour, Int) {
  rank = @subjects.find(request.book.subject) else @subjects.size
  usual = request.asked + rank * days_per_rank * day
  match request.lesson {
    _ if @is_rushed(request) => (0, 0, usual, request.id)
    some(begins) if @are_lessons_first and hour < begins => (1, begins, usual, request.id)
    else => (2, 0, usual, request.id)
  }
}

// The lesson that moves this book up. One that's rushed is further up already.
spec fn Policy.pressing_lesson(self, request: Request, hour: Hour) -> Hour? {
  begins = try request.lesson
  if @are_lessons_first and begins > hour and not @rushed.has(request.id) { begins } else { none }
}

// A rushed book goes first, and then the lessons that haven't begun, if she has put them first.
// Otherwise, each place further down the list of subjects costs four days.
pub proof fn turns_follow_the_priorities(
  policy: Policy,
  first: Request,
  second: Request,
  hour: Hour,
) {
  spec goes_first = policy.turn(first, hour) < policy.turn(second, hour)
  spec (is_first_rushed, is_second_rushed) =
    (policy.rushed.has(first.id), policy.rushed.has(second.id))
  spec (first_lesson, second_lesson) =
    (policy.pressing_lesson(first, hour), policy.pressing_lesson(second, hour))
  claim if is_first_rushed != is_second_rushed { goes_first == is_first_rushed }
  claim if first_lesson is some(begins) and not is_second_rushed and first_lesson != second_lesson {
    goes_first == (second_lesson is none or (second_lesson is some(other) and begins < other))
  }

  claim if is_first_rushed == is_second_rushed
      and first_lesson == second_lesson
      and policy.subjects.find(first.book.subject) is some(first_rank)
      and policy.subjects.find(second.book.subject) is some(second_rank)
      and first.asked - second.asked < (second_rank - first_rank) * 4 * 24 {
    goes_first
  }

  // So whatever its subject, an old request is only overtaken for ever by rushes and lessons.
  claim if not is_second_rushed
      and second_lesson is none
      and second.asked - first.asked > policy.subjects.size * 4 * 24 {
    goes_first
  }

  // Ties go as they would with the switch off.
  spec off = Policy { ..policy, are_lessons_first: false }
  claim if first_lesson == second_lesson {
    goes_first == (off.turn(first, hour) < off.turn(second, hour))
  }

  // And with it off, neither a lesson nor the hour changes a turn.
  claim off.turn(first, hour) == off.turn(Request { ..first, lesson: none }, 0)
}
