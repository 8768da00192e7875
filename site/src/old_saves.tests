import ./calendar { day, opening }
import ./catalog { Book }
import ./demand
import ./game { with_second_askings, with_small_drives }
import ./knowledge
import ./setup { first_setup }

fn hours_waited(moves: [Move]) -> Int {
  moves.sum(move => if move is :wait(hours) { hours } else { 0 })
}

fn rushes(history: History) -> Int { history.moves.count(move => move is :toggle_rush(_)) }

test "a winter that was saved with second askings opens, whatever she did after them" {
  set_time_limit(120s)
  var rushes_left_out = 0
  for seed in 0..10 {
    saved = with_second_askings(seed)
    game = replay_or_repair(saved) else panic("It didn't open.")
    expect game.state.world.now() == opening + hours_waited(saved.moves)
    rushes_left_out += rushes(saved) - rushes(game.history)

    // No awaited book is rushed if she had taken its rush back.
    for request in knowledge.in_town(game.state.world.network).awaited() {
      presses = saved.moves.count(move => move == :toggle_rush(request.id))
      expect presses % 2 == 1 or not game.state.policy.is_rushed(request)
    }
  }

  expect rushes_left_out > 0
}

const again = Move.meddle(:wish(:yaruu, :korean))

fn with_korean_waiting() -> Game {
  var game = with_small_drives(first_setup.seed)
  for book in Book.all { game.make(:meddle(:wish(:urgamal, book))) }
  expect game.make(:wait(4 * day))
  for book in Book.all { game.make(:meddle(:wish(:yaruu, book))) }
  expect game.state.world.is_waiting_for_room(:yaruu, :korean)
  game
}

test "a move is only left out after a second asking, and if other files could have suited it" {
  game = with_korean_waiting()
  moves = game.history.moves
  (later, is_left_out) = each(
    (Move.meddle(:wish(:urgamal, :atlas)), true),
    (Move.meddle(:wipe(:vehicle(:west_bus))), true),
    (Move.meddle(:resize(:library(:yaruu), 32)), true),
    (Move.toggle_rush(demand.request_id(:yaruu, :korean)), true),
    (Move.meddle(:wish(town, :atlas)), false),
    (Move.meddle(:wipe(:library(town))), false),
    (Move.meddle(:resize(:library(town), 112)), false),
    (Move.meddle(:resize(:library(:yaruu), 500)), false),
    (Move.wait(0), false),
  )

  expect replay_or_repair(History { ..game.history, moves: moves + [later] }) is none
  expect replay_or_repair(History { ..game.history, moves: moves + [again, later] })
    == if is_left_out { some(game) } else { none }
}

test "in spring a rush can still be left out, but no meddling can" {
  game = with_korean_waiting()
  moves = game.history.moves + [again, :wait(spring - game.state.world.now())]
  expect replay_or_repair(History { ..game.history, moves: moves + [Move.toggle_rush(-1)] })
    is not none
  expect replay_or_repair(History { ..game.history, moves: moves + [again] }) is none
}
