// The requests that haven't been written on a drive yet.
import ./calendar { Hour }
import ./cargo { Request }

pub data Wishes {
  future: List<Request>,  // The pupils have yet to ask for these.

  // These have been asked for, by the pupils or by her, and are waiting for room.
  pupils_waiting: List<Request> = [],
  hers_waiting: List<Request> = [],
}

// They get room in this order: the pupils' first, even if hers were asked for earlier.
pub fn Wishes.waiting(self) -> List<Request> { @pupils_waiting + @hers_waiting }

// The pupils ask for the books whose hour has come.
pub fn Wishes.ask_until(edit self, now: Hour) {
  claim every wish in @future { wish.asked > now }

  asked = @future.filter(wish => wish.asked <= now)
  if asked.is_empty() { return }
  @pupils_waiting.append(asked)
  @future.retain(wish => wish.asked > now)
}

// Her asking takes the place of any that the pupils would have made later.
pub fn Wishes.add_hers(edit self, wish: Request) {
  @remove(wish.id)
  @hers_waiting.push(wish)
}

pub fn Wishes.remove(edit self, id: Int) {
  @future.retain(wish => wish.id != id)
  @pupils_waiting.retain(wish => wish.id != id)
  @hers_waiting.retain(wish => wish.id != id)
}
