// A winter as the coordinator plays it. Only her moves can change it, so the list of them is enough
// to play it again.
import ./calendar { opening, spring }
import ./catalog { Subject }
import ./knowledge
import ./policy { Copies, Policy, hours_saved_slider, patience_slider }
import ./province { town }
import ./rivals { Rivals }
import ./winter { Mischief, Setup, Winter, seed_count }

pub type Move =
  | wait(hours: Int)
  | reorder(List<Subject>)
  | set_copies(Copies)
  | set_least_hours_saved(Int)
  | set_patience_days(Int)
  | toggle_rush(request_id: Int)
  | meddle(Mischief)

pub data History { setup: Setup, moves: List<Move> }

pub type Game {
  pub readonly history: History,
  pub readonly policy: Policy = Policy {},
  pub readonly world: Winter,
  pub readonly others: Rivals,
}

pub fn Game.new(setup: Setup) -> Game {
  var world = Winter(setup)
  world.run_until(opening, Policy {})
  Game { history: History { setup, moves: [] }, others: Rivals(world), world }
}

// It's none if the history couldn't have been played.
pub fn replay(history: History) -> Game? {
  if not (0 <= history.setup.seed < seed_count) { return none }
  var game = Game(history.setup)
  for move in history.moves {
    if not game.make(move) { return none }
  }

  game
}

// Her priorities carry over to a new winter, apart from the rushed books.
pub fn Game.next_winter(self, setup: Setup) -> Game {
  var next = Game(setup)
  next.make(:reorder(@policy.subjects))
  next.make(:set_copies(@policy.copies))
  next.make(:set_least_hours_saved(@policy.least_hours_saved))
  next.make(:set_patience_days(@policy.patience_days))
  next
}

// Makes the move if it's one that the page could offer now, and returns whether it was.
pub fn Game.make(edit self, move: Move) -> ignorable Bool {
  if not @allows(move) { return false }
  match move {
    :wait(hours) => {
      @world.run_until(@world.now() + hours, @policy)
      @others.run_until(@world.now())
    }
    :reorder(subjects) => @policy.subjects = subjects
    :set_copies(copies) => @policy.copies = copies
    :set_least_hours_saved(hours) => @policy.least_hours_saved = hours
    :set_patience_days(days) => @policy.patience_days = days
    :toggle_rush(id) if @policy.rushed.has(id) => @policy.rushed.retain(other => other != id)
    :toggle_rush(id) => @policy.rushed.push(id)
    :meddle(mischief) => {
      @world.meddle(mischief)
      @others.meddle(mischief)
    }
  }

  @history.moves.push(move)
  true
}

fn Game.allows(self, move: Move) -> Bool {
  match move {
    :wait(hours) => 1 <= hours <= spring - @world.now()
    :reorder(subjects) =>
      subjects.size == Subject.all.size and Subject.all.all(subject => subjects.has(subject))
    :set_copies(_) => true
    :set_least_hours_saved(hours) => hours_saved_slider.offers(hours)
    :set_patience_days(days) => patience_slider.offers(days)
    :toggle_rush(id) => knowledge.in_town(@world.network).awaited().any(request => request.id == id)
    :meddle(mischief) => @world.now() < spring and @offers(mischief)
  }
}

fn Game.offers(self, mischief: Mischief) -> Bool {
  network = @world.network
  match mischief {
    :blizzard(road) => not @world.weather.is_shut(road, @world.now())
    :wish(school, book) => school != town
      and not network.requests.any(request => request.school == school and request.book == book)
    :wipe(carrier) => carrier != :library(town) and not network.drive(carrier).files.is_empty()
  }
}
