// Repairs a winter that was saved when the page let her ask again for a book that was waiting for
// room. Today's rules, in game.stet, refuse that move.
import ./calendar { spring }
import ./game { Game, History, Move, replay }
import ./mischief { sizes_to_try }
import ./province { town }

// It's none if the history couldn't have been played, even then.
pub fn replay_or_repair(history: History) -> Game? {
  match replay(history) {
    :whole(game) => game
    :stopped(so_far, rest) => finish_without_second_askings(so_far, rest)
  }
}

// The first move that was refused has to be a second asking. Without it the files may go
// differently, so a later move that only suited the old ones is left out too.
fn finish_without_second_askings(take game: Game, rest: [Move]) -> Game? {
  :meddle(:wish(school, book)) = try rest.first() else return none
  if not game.state.world.is_waiting_for_room(school, book) { return none }

  var rushes_left_out = Set<Int>()
  for move in rest {
    // The press that took back such a rush mustn't now make one.
    if move is :toggle_rush(id) and rushes_left_out.has(id) {
      _ = rushes_left_out.swap_remove(id)
      continue
    }

    if game.make(move) { continue }
    if not could_suit_other_files(move, game) { return none }
    if move is :toggle_rush(id) { rushes_left_out.add(id) }
  }

  game
}

// Whether the page might have offered this refused move, had the requests and parts been elsewhere.
fn could_suit_other_files(move: Move, game: Game) -> Bool {
  match move {
    :toggle_rush(_) => true
    _ if game.state.world.now() >= spring => false
    :meddle(:wish(school, _)) => school != town
    :meddle(:wipe(carrier)) => carrier != :library(town)
    :meddle(:resize(carrier, megabytes)) =>
      carrier != :library(town) and sizes_to_try.has(megabytes)
    else => false
  }
}
