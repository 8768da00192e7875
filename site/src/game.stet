// A winter as the coordinator plays it. Only her moves can change it, so the list of them is enough
// to play it again.
import ./calendar { opening, spring }
import ./catalog { Subject }
import ./knowledge
import ./mischief { Mischief, sizes_to_try }
import ./network { have_same_sizes }
import ./policy { Copies, Policy, hours_saved_slider, patience_slider }
import ./province { town }
import ./rivals { Rivals }
import ./setup { Setup }
import ./winter { Winter, comes_after, is_resized_if_it_fits }

pub type Move =
  | wait(hours: Int)
  | reorder(List<Subject>)
  | set_copies(Copies)
  | set_least_hours_saved(Int)
  | set_patience_days(Int)
  | toggle_rush(request_id: Int)
  | meddle(Mischief)
  | set_lessons_first(Bool)

pub data History { setup: Setup, moves: List<Move> }

pub type State {
  pub readonly policy: Policy,
  pub readonly world: Winter,
  pub readonly others: Rivals,
}

pub type Game { pub readonly history: History, pub readonly state: State }
  // All of a game follows from its history, so nothing else has to be saved.
  claim identical(outcome(@history.setup, @history.moves), some(@state))

pub fn Game.new(setup: Setup) -> Game {
  claim result.history == History { setup, moves: [] }

  Game { history: History { setup, moves: [] }, state: State(setup) }
}

// Makes the move if it's one that the page could offer now, and returns whether it was.
pub fn Game.make(edit self, move: Move) -> ignorable Bool {
  claim result == old @state.allows(move)
  claim @history.setup == old @history.setup
  claim comes_after(old @state.world, @state.world)
  claim if result {
    @history.moves == old @history.moves + [move]
  } else {
    identical(self, old self)
  }

  // A drive has the size that she last chose for it, since no other move changes one.
  claim if result and move is :meddle(:resize(carrier, megabytes)) {
    @state.world.network.drive(carrier).capacity == megabytes
      and is_resized_if_it_fits(old @state.world, @state.world, carrier, megabytes)
  } else {
    have_same_sizes(old @state.world.network, @state.world.network)
  }

  if not @state.make(move) { return false }
  @history.moves.push(move)
  true
}

// A replay stops at a move that's refused, which is then the first of the rest.
pub type Replay = whole(Game) | stopped(so_far: Game, rest: List<Move>)

pub fn replay(history: History) -> Replay {
  claim if result is :whole(game) { game.history == history }
  claim (result is :stopped(_, _)) == (outcome(history.setup, history.moves) is none)

  var game = Game(history.setup)
  for at, move in history.moves {
    invariant game.history.setup == history.setup and game.history.moves == history.moves[..at]

    if not game.make(move) {
      proof stays_refused(history.setup, history.moves, at + 1)
      return :stopped(game, history.moves[at..])
    }
  }

  :whole(game)
}

// Her priorities carry over to a new winter, apart from the rushed books.
pub fn Game.next_winter(self, setup: Setup) -> Game {
  var next = Game(setup)
  next.make(:reorder(@state.policy.subjects))
  next.make(:set_copies(@state.policy.copies))
  next.make(:set_least_hours_saved(@state.policy.least_hours_saved))
  next.make(:set_patience_days(@state.policy.patience_days))
  next.make(:set_lessons_first(@state.policy.are_lessons_first))
  next
}

fn State.new(setup: Setup) -> State {
  var world = Winter(setup)
  world.run_until(opening, Policy {})
  State { policy: Policy {}, others: Rivals(world), world }
}

fn State.make(edit self, move: Move) -> Bool {
  if not @allows(move) { return false }
  match move {
    :wait(hours) => {
      @world.run_until(@world.now() + hours, @policy)
      @others.run_until(@world.now())
    }
    :reorder(subjects) => @policy.subjects = subjects
    :set_copies(copies) => @policy.copies = copies
    :set_least_hours_saved(hours) => @policy.least_hours_saved = hours
    :set_patience_days(days) => @policy.patience_days = days
    :set_lessons_first(is_on) => @policy.are_lessons_first = is_on
    :toggle_rush(id) if @policy.rushed.has(id) => @policy.rushed.retain(other => other != id)
    :toggle_rush(id) => @policy.rushed.push(id)
    :meddle(mischief) => {
      @world.meddle(mischief)
      @others.meddle(mischief)
    }
  }

  true
}

// These are just the moves that the page's controls offer.
fn State.allows(self, move: Move) -> Bool {
  match move {
    :wait(hours) => 1 <= hours <= spring - @world.now()
    :reorder(subjects) =>
      subjects.size == Subject.all.size and Subject.all.all(subject => subjects.has(subject))
    :set_copies(_) | :set_lessons_first(_) => true
    :set_least_hours_saved(hours) => hours_saved_slider.offers(hours)
    :set_patience_days(days) => patience_slider.offers(days)
    :toggle_rush(id) => knowledge.in_town(@world.network).awaited().any(request => request.id == id)
    :meddle(mischief) => @world.now() < spring and @allows_mischief(mischief)
  }
}

fn State.allows_mischief(self, mischief: Mischief) -> Bool {
  network = @world.network
  match mischief {
    :blizzard(road) => not @world.weather.is_shut(road, @world.now())
    :wish(school, book) => school != town and not @world.has_asked(school, book)
    :wipe(carrier) => carrier != :library(town) and not network.drive(carrier).files.is_empty()
    :resize(carrier, megabytes) => carrier != :library(town)
      and sizes_to_try.has(megabytes)
      and megabytes != network.drive(carrier).capacity
      and network.drive(carrier).would_fit_on(megabytes)
  }
}

// The rest of this file defines the words that the claims above use.

// Where these moves lead. It's none if one of them is refused.
spec fn outcome(setup: Setup, moves: [Move]) -> State? {
  last = moves.last() else return before_any_move(setup)
  after(try outcome(setup, moves[..moves.size - 1]), last)
}

fn before_any_move(setup: Setup) -> State? { State(setup) }

fn after(state: State, move: Move) -> State? {
  var next = state
  if next.make(move) { next } else { none }
}

proof fn stays_refused(setup: Setup, moves: [Move], count: Int) {
  require 0 <= count <= moves.size and outcome(setup, moves[..count]) is none
  claim outcome(setup, moves) is none

  if count < moves.size { stays_refused(setup, moves, count + 1) }
}
