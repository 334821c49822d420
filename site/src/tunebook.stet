// The record of every tune that the player has begun, as it's saved in the browser.
import json { Json }
import ./tune { Level, TuneId }

// `choices` is a game's `to_text`.
pub data Entry { key id: TuneId, choices: Text, is_won: Bool }

// The entries are in the order that they were last written in.
pub data Tunebook { entries: List<Entry> = [], is_echoing: Bool = true }

pub Entry is Json
pub Tunebook is Json

pub fn Tunebook.choices_for(self, id: TuneId) -> Text {
  @entries.last_where(entry => entry.id == id)?.choices else ""
}

fn Tunebook.has_recovered(self, id: TuneId) -> Bool {
  @entries.any(entry => entry.id == id and entry.is_won)
}

pub fn Tunebook.record(edit self, entry: Entry) {
  claim @choices_for(entry.id) == entry.choices

  // A tune is recovered by winning it and in no other way, and then stays so.
  claim every id: TuneId {
    @has_recovered(id) == (old @has_recovered(id) or (id == entry.id and entry.is_won))
  }

  // Work on one tune never costs the player their work on another.
  claim @entries == (old @entries).filter(other => other.id != entry.id) + [entry]
  claim every id: TuneId { id == entry.id or @choices_for(id) == old @choices_for(id) }

  @entries.retain(other => other.id != entry.id)
  @entries.push(entry)
}

// Where the player left off at this level.
pub fn Tunebook.bookmark(self, level: Level) -> TuneId {
  @entries.last_where(entry => entry.id.level == level)?.id else TuneId { level, number: 1 }
}

pub fn Tunebook.latest(self) -> TuneId { @entries.last()?.id else @bookmark(:lesson) }
