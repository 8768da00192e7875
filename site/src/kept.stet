// What the browser keeps. It has no drives or shelves to trust, only moves, which are played again
// under the rules.
import json { Json }
import ./game { Game, History, replay }
import ./sight { Lens }

data Kept { history: History, lens: Lens }
Kept is Json { is_saved = true }

pub type Found = nothing | unreadable | winter(game: Game, lens: Lens)

pub fn write(game: Game, lens: Lens) -> Text { json.encode(Kept { history: game.history, lens }) }

pub fn read(text: Str?) -> Found {
  saved = text else return :nothing
  kept = json.try_decode<Kept>(saved) else return :unreadable
  :winter(replay(kept.history) else return :unreadable, kept.lens)
}
