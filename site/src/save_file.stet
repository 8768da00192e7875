// The text that's saved. It has no drives or shelves to trust, only moves. They're played again on
// a new Network, whose claims rule out an overfilled drive or a lost request.
import json { Json }
import ./game { Game, History }
import ./old_saves { replay_or_repair }
import ./sight { Lens }

data SaveFile { history: History, lens: Lens }
SaveFile is Json { is_saved = true }

pub type Found = nothing | unreadable | winter(game: Game, lens: Lens)

pub fn write(game: Game, lens: Lens) -> Text {
  json.encode(SaveFile { history: game.history, lens })
}

pub fn read(text: Str?) -> Found {
  saved = text else return :nothing
  file = json.try_decode<SaveFile>(saved) else return :unreadable
  :winter(replay_or_repair(file.history) else return :unreadable, file.lens)
}

// Any game that's saved is read back whole: her winter, its rivals and her priorities.
pub proof fn a_reload_changes_nothing(game: Game, lens: Lens) {
  claim if write(game, lens) returns text and read(text) returns found {
    identical(found, :winter(game, lens))
  }
}
