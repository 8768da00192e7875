import ./calendar { Hour }
import ./cargo { Cargo, Request }
import ./dispatcher { Plan }
import ./province { Line, Place, Road }

pub type Event =
  | loaded(Line, Plan)
  | canceled(Line, Road)
  | missed_trip(Line)  // The vehicle wasn't home in time.
  | snowed_in(Line, Road)
  // Each part that's brought back is listed with the school that had no room for it.
  | came_home(line: Line, requests: Int, brought_back: Map<Cargo, Place>)
  | became_readable(Request)
  | cleared(copies: Int)  // Receipts let a school erase these.
  | made_room(erased: Cargo)

pub data Entry { key id: Int, hour: Hour, place: Place, event: Event }

pub data Journal { entries: List<Entry> = [] }

pub fn Journal.add(edit self, hour: Hour, place: Place, take event: Event) {
  @entries.push(Entry { id: @entries.size, hour, place, event })
}

pub fn Journal.trips_canceled(self) -> Int {
  @entries.count(entry => entry.event is :canceled(_, _) | :missed_trip(_))
}

pub fn Journal.second_copies_after(self, hour: Hour) -> Int {
  @entries.filter(entry => entry.hour > hour).sum(entry => match entry.event {
    :loaded(_, plan) => plan.picks.count(pick => pick.reason is :second_copy(_, _))
    else => 0
  })
}
