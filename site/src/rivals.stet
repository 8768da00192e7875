// Other policies play the same winter alongside the coordinator, with the same storms and requests.
import fields
import ./calendar { Hour, opening }
import ./cargo { Request }
import ./figures { average }
import ./knowledge
import ./lessons { was_in_time }
import ./mischief { Mischief }
import ./network { Carrier }
import ./policy { Policy }
import ./province { Road }
import ./winter { Winter, is_resized_if_it_fits }

table Rival     | label: Str {
  untouched     | "Settings left alone"
  oldest_first  | "Oldest request first"
  single        | "Never a second copy"
  always        | "Always a second copy"
  lessons_first | "Lessons first"
}

table policy_of(rival: Rival) -> Policy {
  :untouched     => Policy {}
  :oldest_first  => Policy { subjects: [] }
  :single        => Policy { copies: :single }
  :always        => Policy { copies: :always }
  :lessons_first => Policy { are_lessons_first: true }
}

pub type Rivals {
  winters: List<Winter>,
  sizes: Map<Carrier, Size> = Map(),  // The latest that she chose for each drive, in megabytes.
}

pub fn Rivals.new(start: Winter) -> Rivals {
  Rivals { winters: List.filled(Rival.all.size, start) }
}

// A rival's files may not have fit the drive that she chose, so its size is tried again each hour.
pub fn Rivals.run_until(edit self, hour: Hour) {
  for rival in Rival.all {
    edit world = @winters[Int(rival)]
    policy = policy_of(rival)
    while world.now() < hour {
      world.run_until(world.now() + 1, policy)
      for carrier, megabytes in @sizes { world.meddle(:resize(carrier, megabytes)) }
    }
  }
}

pub fn Rivals.meddle(edit self, mischief: Mischief) {
  // Each rival whose files fit gets her drive at once, and none loses a file to it.
  claim @winters.size == old @winters.size
  claim if mischief is :resize(carrier, megabytes) {
    every at, before in old @winters {
      is_resized_if_it_fits(before, @winters[at], carrier, megabytes)
    }
  }

  if mischief is :resize(carrier, megabytes) { @sizes[carrier] = megabytes }
  for edit world in @winters { world.meddle(mischief) }
}

pub fn Rivals.scores(self) -> List<Score> {
  Rival.all.map(rival => score(rival.label, @winters[Int(rival)]))
}

// The optional fields are average waits in hours. A book that hasn't come counts with its wait so
// far, or a policy could look good by never delivering the hard ones.
pub data Score {
  name: Text,
  readable: Int,
  second_copies: Int,
  in_time: Int,
  lessons_begun: Int,
  overall: Int?,
  beyond_passes: Int?,
  exams: Int?,
  health: Int?,
  science: Int?,
  languages: Int?,
  stories: Int?,
}

pub Score is fields.Fields

pub fn score(name: Str, world: Winter) -> Score {
  truth = knowledge.in_truth(world.network)
  begun = truth.requests.filter_map(request => was_in_time(request, truth, world.now()))
  Score {
    name,
    readable: world.network.requests.count(
      request => world.network.shelf(request.school).can_read(request)
    ),
    second_copies: world.journal.second_copies_after(opening),
    in_time: begun.count(is_in_time => is_in_time),
    lessons_begun: begun.size,
    overall: average_wait(world, _ => true),
    beyond_passes: average_wait(world, is_beyond_pass),
    exams: average_wait(world, request => request.book.subject == :exams),
    health: average_wait(world, request => request.book.subject == :health),
    science: average_wait(world, request => request.book.subject == :science),
    languages: average_wait(world, request => request.book.subject == :languages),
    stories: average_wait(world, request => request.book.subject == :stories),
  }
}

fn is_beyond_pass(request: Request) -> Bool {
  Road.all.any(road => road.terrain == :pass and road.to == request.school)
}

fn average_wait(world: Winter, is_counted: fn(Request) -> Bool) -> Int? {
  average(world.network.requests.filter(is_counted).map(request => {
    readable = world.network.shelf(request.school).readable_since(request)
    (readable else world.now()) - request.asked
  }))
}
