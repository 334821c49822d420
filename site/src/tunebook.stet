// The record of every tune that the player has begun, as it's saved in the browser.
import json { Json }
import ./game { Game }
import ./pencil { Stroke }
import ./tune { Level, TuneId }

// `choices` is a game's `to_text`. A tune is recovered once its whole song has been right. From
// then on, it's a replay whenever the choices aren't that song. `pencil` is none if there isn't
// any, which takes no room in the save. It's frozen so that entries stay cheap to copy, as every
// save copies them all.
pub data Entry {
  key id: TuneId,
  choices: Text,
  is_recovered: Bool,
  is_replay: Bool = false,
  pencil: Frozen<List<Stroke>>? = none,
}

// The entries are in the order that they were last written in.
pub data Tunebook { entries: List<Entry> = [], is_echoing: Bool = true }

// An earlier version that saves the tunebook drops the fields that it doesn't know, but keeps this.
pub Entry is Json { is_recovered as "is_won" }
pub Tunebook is Json

pub fn Tunebook.choices_for(self, id: TuneId) -> Text {
  @entries.last_where(entry => entry.id == id)?.choices else ""
}

pub fn Tunebook.pencil_for(self, id: TuneId) -> List<Stroke> {
  @entries.last_where(entry => entry.id == id)?.pencil else []
}

fn Tunebook.has_recovered(self, id: TuneId) -> Bool {
  @entries.any(entry => entry.id == id and entry.is_recovered)
}

pub fn Tunebook.record(edit self, id: TuneId, game: Game) {
  spec is_whole = every note, pitch in game.ink { pitch == game.puzzle.song[note] }
  claim @choices_for(id) == game.to_text() and @pencil_for(id) == game.pencil

  // A tune is recovered by having its whole song right and in no other way, and then stays so.
  claim every tune: TuneId {
    @has_recovered(tune) == (old @has_recovered(tune) or (tune == id and is_whole))
  }

  // The tune has one entry, so it counts once.
  claim @entries.last() is some(last)
    and last.id == id
    and last.is_replay == (last.is_recovered and not is_whole)
    and @entries == (old @entries).filter(other => other.id != id) + [last]

  // Work on one tune never costs the player their work on another.
  claim every other: TuneId {
    other == id or @choices_for(other) == old @choices_for(other)
  }

  claim every other: TuneId { other == id or @pencil_for(other) == old @pencil_for(other) }

  is_won = game.is_won()
  is_replay = @has_recovered(id) and not is_won
  @entries.retain(other => other.id != id)
  @entries.push(Entry {
    id,
    choices: game.to_text(),
    is_recovered: is_won or is_replay,
    is_replay,
    pencil: if game.pencil.is_empty() { none } else { Frozen.of(game.pencil) },
  })
}

// Where the player left off at this level.
pub fn Tunebook.bookmark(self, level: Level) -> TuneId {
  @entries.last_where(entry => entry.id.level == level)?.id else TuneId { level, number: 1 }
}

pub fn Tunebook.latest(self) -> TuneId { @entries.last()?.id else @bookmark(:lesson) }
