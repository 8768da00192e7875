import random
import ./calendar { day, spring }
import ./cargo { Request }
import ./catalog { Book }
import ./province { Place, schools }

// A school asks for each book at most once, so the two together make the request's id.
pub fn request_id(school: Place, book: Book) -> Int { Int(school) * Book.all.size + Int(book) }

// Every request that pupils will make this winter, earliest first.
pub fn wishes(seed: Int) -> List<Request> {
  var rng = random.stream(seed, 1)
  var requests = List<Request>()
  for school in schools {
    var date = rng.below(4)
    for book in rng.sample(Book.all, Book.all.size) {
      asked = date * day + rng.between(10, 16)
      if asked < spring {
        requests.push(Request { id: request_id(school, book), school, book, asked })
      }

      date += rng.between(1, 6)
    }
  }

  requests.sorted_by(request => request.asked)
}
