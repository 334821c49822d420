// The record of every tune that the player has begun, as it's saved in the browser.
import json { Json }
import ./game { Game }
import ./pencil { Stroke }
import ./saved_game { SavedGame }
import ./tune { Level, TuneId }

// An entry holds the two fields of a SavedGame. `pencil` is none if there isn't any, which takes no
// room in the save. It's frozen so that entries stay cheap to copy, as every save copies them all.
// A tune is recovered once its whole song has been right. From then on, it's a replay whenever the
// ink isn't that song.
pub data Entry {
  key id: TuneId,
  ink: Text,
  is_recovered: Bool,
  is_replay: Bool = false,
  pencil: Frozen<List<Stroke>>? = none,
}

// The entries are in the order that they were last written in.
pub data Tunebook { entries: List<Entry> = [], is_echoing: Bool = true }

// These two keep the names that the first version saved them under.
pub Entry is Json { ink as "choices", is_recovered as "is_won" }
pub Tunebook is Json

pub fn Entry.saved_game(self) -> SavedGame { SavedGame { ink: @ink, pencil: @pencil else [] } }

// It's blank if the tune hasn't been begun.
pub fn Tunebook.saved_game(self, id: TuneId) -> SavedGame {
  @entries.last_where(entry => entry.id == id)?.saved_game() else SavedGame { ink: "" }
}

fn Tunebook.has_recovered(self, id: TuneId) -> Bool {
  @entries.any(entry => entry.id == id and entry.is_recovered)
}

pub fn Tunebook.record(edit self, id: TuneId, game: Game) {
  spec is_whole = every note, pitch in game.ink { pitch == game.puzzle.song[note] }
  claim @saved_game(id) == SavedGame.of(game)

  // A tune is recovered by having its whole song right and in no other way, and then stays so.
  claim every tune: TuneId {
    @has_recovered(tune) == (old @has_recovered(tune) or (tune == id and is_whole))
  }

  // The tune has one entry, so it counts once.
  claim @entries.last() is some(last)
    and last.id == id
    and last.is_replay == (last.is_recovered and not is_whole)
    and @entries == (old @entries).filter(other => other.id != id) + [last]

  // Work on one tune never costs the player their work on another.
  claim every other: TuneId { other == id or @saved_game(other) == old @saved_game(other) }

  SavedGame { ink, pencil } = SavedGame.of(game)
  is_won = game.is_won()
  is_replay = @has_recovered(id) and not is_won
  @entries.retain(other => other.id != id)
  @entries.push(Entry {
    id,
    ink,
    is_recovered: is_won or is_replay,
    is_replay,
    pencil: if pencil.is_empty() { none } else { Frozen.of(pencil) },
  })
}

// Where the player left off at this level.
pub fn Tunebook.bookmark(self, level: Level) -> TuneId {
  @entries.last_where(entry => entry.id.level == level)?.id else TuneId { level, number: 1 }
}

pub fn Tunebook.latest(self) -> TuneId { @entries.last()?.id else @bookmark(:lesson) }
