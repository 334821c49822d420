// Helpers that work the page, and read back what it shows.
import json
import test_tabs { BrowserTab, css, open_blank_tab, open_tab }
import ../saved_game { SavedGame }
import ../tune { TuneId }
import ./samples { first_lesson, morning_hollow, saved_ink, standstill, with_bass }

const voice_titles: List<Text> = ["Treble", "Alto", "Tenor", "Bass"]

// The pitches on each staff, in ink or in pencil, with a dot for a note that's open.
pub fn staves(tab: BrowserTab) -> List<Text> {
  beats = tab.count(css(".cell")) / 4
  List.filled_by(4, row => List.filled_by(beats, beat => pitch_shown(tab, beat * 4 + row)).join(""))
}

fn pitch_shown(tab: BrowserTab, note: Int) -> Text {
  tab.texts(css("#note-{note} [aria-pressed=true] .head")).first() else "."
}

// What a screen reader hears of each penciled pitch, staff by staff. After a button's label, the
// screen lists its state, and any text that shows and isn't in the label.
pub fn pencil_heard(tab: BrowserTab) -> List<Text> {
  labels = tab.screen().split('[').list().map(rest => "{rest.cut(']').0}")
  labels
    .filter(label => label.contains("in pencil"))
    .map(label => label.replace(", on", "").split_text(": ").list()[..2].join(": "))
}

pub fn advice(tab: BrowserTab) -> List<Text> { tab.texts(css(".advice > *")) }

pub fn is_pencil_on(tab: BrowserTab) -> Bool { tab.attribute("Pencil", "aria-pressed") == "true" }

pub fn click_all(tab: BrowserTab, labels: [Str]) {
  for label in labels { tab.click(label) }
}

// Presses each pitch of `parts` that isn't there yet. A dot is passed over.
pub fn write_in(tab: BrowserTab, parts: [Text]) {
  for row, shown in staves(tab) {
    for beat, digit in parts[row].bytes {
      if digit == '.' or digit == shown[beat] { continue }
      tab.click("{voice_titles[row]}, beat {beat + 1}: {Char(digit)}")
    }
  }
}

// Replaces the tunebook with one that has just this unfinished tune.
pub fn store_ink(tab: BrowserTab, id: TuneId, ink: Str) {
  entry = json.fill(`{"id":?,"choices":?,"is_won":false}`, id, ink)
  tab.store(:unsent, "tunebook", `{"entries":[` + entry + "]}")
}

// Leaves the first lesson with only the bass's last note open.
pub fn store_nearly_done(tab: BrowserTab) {
  store_ink(tab, first_lesson, saved_ink(with_bass("1214155.")))
}

pub fn open_nearly_done() -> BrowserTab {
  tab = open_tab("/")
  store_nearly_done(tab)
  tab
}

// Leaves Anthem No. 1 where it first needs supposing, with 25 to go.
pub fn store_standstill(tab: BrowserTab) {
  store_ink(tab, TuneId { level: :anthem, number: 1 }, SavedGame.of(standstill(1)).ink)
}

pub fn open_standstill() -> BrowserTab {
  tab = open_tab("/?tune=anthem-1")
  store_standstill(tab)
  tab
}

// A touch screen has to be there before the page loads.
pub fn open_phone(size: (Int, Int), address: Str, reports_touch: Bool = true) -> BrowserTab {
  tab = open_blank_tab()
  if reports_touch { tab.add_touch_screen() }
  tab.resize(size.0, size.1)
  tab.visit(address)
  tab
}

pub fn agree_to_start_over(tab: BrowserTab) {
  tab.click("Start over")
  tab.click("Rub them out")
}

pub fn recover_and_start_over(tab: BrowserTab) {
  write_in(tab, morning_hollow)
  agree_to_start_over(tab)
}

// What the tunebook says: how many tunes are recovered, and then each one's badge.
pub fn read_tunebook(tab: BrowserTab) -> List<Text> {
  tab.click("Tunebook")
  said = tab.texts(css("dialog p, dialog .badge"))
  tab.click("Close")
  said
}

pub const one_recovered = "You've recovered 1 tune."
