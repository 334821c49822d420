// Helpers for the page tests. Most use Lesson No. 1, which is the first tune that a visitor sees.
import json
import test_tabs { BrowserTab, css, open_tab }
import ../game { Game }
import ../hints { find_hint }
import ../saved_game { SavedGame }
import ../setter { set_leaf }
import ../tune { TuneId }

pub const voice_titles: List<Text> = ["Treble", "Alto", "Tenor", "Bass"]
pub const morning_hollow: List<Text> = ["32343271", "56111753", "34565221", "12141551"]

// The pitches that show on each staff, with a dot for a note that's open.
pub fn staves(tab: BrowserTab) -> List<Text> {
  beats = tab.count(css(".cell")) / 4
  List.filled_by(4, row => List.filled_by(beats, beat => pitch_shown(tab, beat * 4 + row)).join(""))
}

fn pitch_shown(tab: BrowserTab, note: Int) -> Text {
  tab.texts(css("#note-{note} [aria-pressed=true] .head")).first() else "."
}

// What a screen reader hears of each penciled pitch, staff by staff. After a button's label, the
// screen lists its state, and any text that shows and isn't in the label.
pub fn pencil_heard(tab: BrowserTab) -> List<Text> {
  labels = tab.screen().split('[').list().map(rest => "{rest.cut(']').0}")
  labels
    .filter(label => label.contains("in pencil"))
    .map(label => label.replace(", on", "").split_text(": ").list()[..2].join(": "))
}

pub fn advice(tab: BrowserTab) -> List<Text> { tab.texts(css(".advice > *")) }

pub fn is_pencil_on(tab: BrowserTab) -> Bool { tab.attribute("Pencil", "aria-pressed") == "true" }

pub fn click_all(tab: BrowserTab, labels: [Str]) {
  for label in labels { tab.click(label) }
}

// Presses each pitch of `parts` that isn't there yet. A dot is passed over.
pub fn write_in(tab: BrowserTab, parts: [Text]) {
  for row, shown in staves(tab) {
    for beat, digit in parts[row].bytes {
      if digit == '.' or digit == shown[beat] { continue }
      tab.click("{voice_titles[row]}, beat {beat + 1}: {Char(digit)}")
    }
  }
}

// Replaces the tunebook with one that has just this unfinished tune.
pub fn store_ink(tab: BrowserTab, id: TuneId, ink: Str) {
  entry = json.fill(`{"id":?,"choices":?,"is_won":false}`, id, ink)
  tab.store(:unsent, "tunebook", `{"entries":[` + entry + "]}")
}

// Opens the first lesson with only the bass's last note left open.
pub fn open_nearly_done() -> BrowserTab {
  tab = open_tab("/")
  store_ink(tab, TuneId { level: :lesson, number: 1 }, "3531264231514164315127257525131.")
  tab
}

// Anthem No. 1 after 79 hints, where it first needs supposing.
pub fn open_standstill() -> BrowserTab {
  tab = open_tab("/?tune=anthem-1")
  store_standstill(tab)
  tab
}

pub fn store_standstill(tab: BrowserTab) {
  id = TuneId { level: :anthem, number: 1 }
  var game = Game(set_leaf(id).puzzle)
  for _ in 0..79 {
    hint = find_hint(game, 0) else panic("the hints ran out")
    game.write_ink(hint.note(), hint.pitch())
  }

  store_ink(tab, id, SavedGame.of(game).ink)
}

pub fn agree_to_start_over(tab: BrowserTab) {
  tab.click("Start over")
  tab.click("Rub them out")
}

// What the tunebook says: how many tunes are recovered, and then each one's badge.
pub fn read_tunebook(tab: BrowserTab) -> List<Text> {
  tab.click("Tunebook")
  said = tab.texts(css("dialog p, dialog .badge"))
  tab.click("Close")
  said
}
