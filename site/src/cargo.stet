// The files that travel: requests on their way to town, and parts of books on their way back.
import ./calendar { Hour }
import ./catalog { Book }
import ./province { Place, town }

// Sizes are in megabytes.
pub const request_size = 1
pub const part_size = 8

pub data Request {
  key id: Int,
  school: Place,
  book: Book,
  asked: Hour,
  lesson: Hour? = none,  // When the lesson begins, if the book is for one.
}

pub type Cargo = request(Request) | part(request: Request, index: Int)

pub fn Cargo.megabytes(self) -> Int {
  if self is :request(_) { request_size } else { part_size }
}

pub fn Cargo.destination(self) -> Place {
  match self {
    :request(_) => town
    :part(request, _) => request.school
  }
}

// The rules about drives and shelves all count on these two methods.
claim every request: Request {
  Cargo.request(request).megabytes() == 1 and Cargo.request(request).destination() == town
}

claim every request: Request {
  every index: Int {
    Cargo.part(request, index).megabytes() == 8
      and Cargo.part(request, index).destination() == request.school
  }
}

// The request that this file is, or that it helps to answer.
pub fn Cargo.errand(self) -> Request {
  match self {
    :request(request) | :part(request, _) => request
  }
}

pub fn Request.parts(self) -> List<Cargo> {
  claim result.size == @book.parts and every index, part in result { part == :part(self, index) }

  List.filled_by(@book.parts, index => Cargo.part(self, index))
}
