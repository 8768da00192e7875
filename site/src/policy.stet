// What the coordinator gets to decide.
import ./calendar { Hour, day }
import ./cargo { Request }
import ./catalog { Subject }

// Each place further down her list of subjects counts as having asked this much later. So an old
// request for stories still gets its turn.
pub const days_per_rank = 4

pub table Copies | label: Str {
  single         | "Never"
  worthwhile     | "When worthwhile"
  always         | "Always"
}

pub data Policy {
  subjects: List<Subject> = Subject.all,
  rushed: List<Int> = [],  // These are requests' ids.
  copies: Copies = :worthwhile,
  least_hours_saved: Int = 24,
  patience_days: Int = 12,
}

pub fn Policy.is_rushed(self, request: Request) -> Bool { @rushed.has(request.id) }

// Requests are served in the order of this key.
pub fn Policy.turn(self, request: Request) -> (Bool, Hour, Int) {
  rank = @subjects.find(request.book.subject) else @subjects.size
  (not @is_rushed(request), request.asked + rank * days_per_rank * day, request.id)
}
