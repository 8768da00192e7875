import ./calendar { Hour }
import ./cargo { Cargo, Request }

// What has reached a library for good, and when. The town's shelf has requests, and a school's
// has parts of books.
pub type Shelf { pub readonly arrivals: Map<Cargo, Hour> }

pub fn Shelf.new() -> Shelf {
  claim every file: Cargo { not result.has(file) }

  Shelf { arrivals: Map() }
}

pub fn Shelf.has(self, file: Cargo) -> Bool { @arrivals.has(file) }

pub fn Shelf.adding(self, file: Cargo, now: Hour) -> Shelf {
  // A file that arrives twice keeps its first time.
  claim result.arrivals.get(file) == (@arrivals.get(file) else now)
  claim every other: Cargo {
    other == file or result.arrivals.get(other) == @arrivals.get(other)
  }

  var arrivals = @arrivals
  if not arrivals.has(file) { arrivals[file] = now }
  Shelf { arrivals }
}

// Returns when the book became readable, or none while any part of it is missing.
pub fn Shelf.readable_since(self, request: Request) -> Hour? {
  claim (result is not none) == every index in 0..request.book.parts { @has(:part(request, index)) }
  claim if result is some(since) {
    every index in 0..request.book.parts {
      (@arrivals.get(:part(request, index)) else since) <= since
    }
  }

  // It's no later than the last part, unless the book was there before it was asked for.
  claim if result is some(since) {
    since == request.asked
      or any index in 0..request.book.parts { @arrivals.get(:part(request, index)) == since }
  }

  claim if result is some(since) { since >= request.asked }

  var latest = request.asked
  for index in 0..request.book.parts {
    latest = max(latest, try @arrivals.get(:part(request, index)))
  }

  latest
}

pub fn Shelf.can_read(self, request: Request) -> Bool {
  claim result == every index in 0..request.book.parts { @arrivals.has(:part(request, index)) }

  @readable_since(request) is not none
}
