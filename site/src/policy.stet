// What the coordinator gets to decide.
import ./calendar { Hour, day }
import ./cargo { Request }
import ./catalog { Subject }

// Each place further down her list of subjects counts as having asked this much later. So an old
// request for stories still gets its turn.
pub const days_per_rank = 4

pub table Copies | label: Str {
  single         | "Never"
  worthwhile     | "When worthwhile"
  always         | "Always"
}

pub data Slider { low: Int, high: Int, step: Int }

pub const hours_saved_slider = Slider { low: 12, high: 144, step: 12 }
pub const patience_slider = Slider { low: 3, high: 30, step: 1 }

pub fn Slider.offers(self, value: Int) -> Bool {
  @low <= value <= @high and (value - @low) % @step == 0
}

pub data Policy {
  subjects: List<Subject> = Subject.all,
  rushed: List<Int> = [],  // These are requests' ids.
  copies: Copies = :worthwhile,
  least_hours_saved: Int = 24,
  patience_days: Int = 12,
}

pub fn Policy.is_rushed(self, request: Request) -> Bool { @rushed.has(request.id) }

// Requests are served in the order of this key.
pub fn Policy.turn(self, request: Request) -> (Bool, Hour, Int) {
  rank = @subjects.find(request.book.subject) else @subjects.size
  (not @is_rushed(request), request.asked + rank * days_per_rank * day, request.id)
}

// A rushed book goes first. Otherwise, each place further down the list of subjects costs four
// days.
pub proof fn turns_follow_the_priorities(policy: Policy, first: Request, second: Request) {
  spec goes_first = policy.turn(first) < policy.turn(second)
  spec (is_first_rushed, is_second_rushed) =
    (policy.rushed.has(first.id), policy.rushed.has(second.id))
  claim if is_first_rushed != is_second_rushed { goes_first == is_first_rushed }
  claim if is_first_rushed == is_second_rushed
      and policy.subjects.find(first.book.subject) is some(first_rank)
      and policy.subjects.find(second.book.subject) is some(second_rank)
      and first.asked - second.asked < (second_rank - first_rank) * 4 * 24 {
    goes_first
  }

  // So whatever its subject, an old request isn't overtaken for ever by new ones.
  claim if not is_second_rushed and second.asked - first.asked > policy.subjects.size * 4 * 24 {
    goes_first
  }
}
