// Plays runs of random moves in two tabs, and in a plain model of the page that shares no code with
// the session.
import json
import random
import test_tabs { BrowserTab, css, open_tab }
import ./choir { Choir }
import ./support/playing {
  advice, agree_to_start_over, click_all, is_pencil_on, open_nearly_done, read_tunebook, staves,
  store_ink,
}
import ./support/reading { blanks, number_in }
import ./support/samples { first_lesson, morning_hollow, saved_ink, with_bass }
import ./support/silent_choir { SilentChoir }
import ./tunebook { Tunebook }

with test_tabs, Choir = SilentChoir {}

// The presses are all on the bass's last two notes, so a run of moves often wins.
type Move =
  | press(is_last: Bool, is_high: Bool)
  | erase
  | undo
  | redo
  | start_over
  | reload
  | play_another
  | toggle_pencil
  | ink_pencil
  | rub_out_pencil
  | ink_that

// The likelier moves are listed more often.
const ink_moves: List<Move> = [
  :press(true, false), :press(true, false), :press(true, true), :press(false, false),
  :press(false, true), :erase, :undo, :undo, :undo, :redo, :redo, :start_over, :reload,
  :play_another,
]

const pencil_moves: List<Move> = [
  :toggle_pencil, :toggle_pencil, :toggle_pencil, :press(true, true), :press(true, true),
  :press(false, false), :press(false, false), :press(false, true), :ink_pencil, :rub_out_pencil,
  :ink_that, :ink_that,
]

// The ink is a list of staves, and the pencil has the bass's beats and pitches, as they were
// written.
data Paper { ink: List<Text>, pencil: List<(Int, Text)> = [] }

fn Paper.inked(self, beat: Int, pitch: Str) -> Paper {
  bass = "{@ink[3][..beat]}{pitch}{@ink[3][beat + 1..]}"
  Paper { ink: @ink[..3] + [bass], pencil: @pencil.filter(stroke => stroke.0 != beat) }
}

fn Paper.penciled(self, beat: Int, pitch: Text) -> Paper {
  if @ink[3][beat] != '.' or @pencil.has((beat, pitch)) { return self }
  rest = @pencil.filter(stroke => stroke.0 != beat)
  Paper { ink: @ink, pencil: if pitch == "." { rest } else { rest + [(beat, pitch)] } }
}

fn Paper.all_inked(self) -> Paper {
  var paper = copy self
  for (beat, pitch) in @pencil { paper = paper.inked(beat, pitch) }
  paper
}

// What one tab remembers.
data Sitting {
  beat: Int? = none,
  is_pencil_on: Bool = false,
  past: List<Paper> = [],
  future: List<Paper> = [],
}

const blank_lesson: List<Text> = ["......7.", ".6..17..", "3.......", "........"]

fn Sitting.change(edit self, edit page: Paper, changed: Paper) {
  if changed == page { return }
  @past.push(page)
  @future.clear()
  page = changed
}

fn Sitting.write(edit self, edit page: Paper, beat: Int, pitch: Str) {
  if page.ink == morning_hollow { return }
  changed = if @is_pencil_on { page.penciled(beat, pitch) } else { page.inked(beat, pitch) }
  @change(edit page, changed)
}

// Makes a move both in the tab and in the model.
fn Sitting.play(edit self, move: Move, tab: BrowserTab, edit page: Paper) {
  match move {
    :press(is_last, is_high) => {
      beat = if is_last { 7 } else { 6 }
      readings = if is_last { ["1", "4"] } else { ["2", "5"] }
      pitch = if is_high { readings[1] } else { readings[0] }
      bass = if @is_pencil_on { page.all_inked().ink[3] } else { page.ink[3] }
      is_written = bass[beat..beat + 1] == pitch

      // A recovered song hides its other readings.
      if page.ink == morning_hollow and not is_written { return }
      tab.click(css("#reading-{beat * 4 + 3}-{pitch}"))
      @write(edit page, beat, if is_written and @beat == beat { "." } else { pitch })
      @beat = beat
    }
    :erase => {
      tab.press_in("Tunebook", "backspace")
      if @beat is some(beat) { @write(edit page, beat, ".") }
    }
    :undo => {
      tab.press_in("Tunebook", "ctrl+z")
      if page.ink != morning_hollow and @past.pop() is some(last) {
        @future.push(replace(edit page, last))
      }
    }
    :redo => {
      tab.press_in("Tunebook", "ctrl+shift+z")
      if @future.pop() is some(next) { @past.push(replace(edit page, next)) }
    }
    :start_over => {
      if page != Paper { ink: blank_lesson } { agree_to_start_over(tab) }
      @change(edit page, Paper { ink: blank_lesson })
    }
    :reload => {
      tab.reload()
      self = Sitting {}
    }
    :play_another => {
      click_all(tab, ["Next tune", "Bass, beat 8: 4", "Previous tune"])
      self = Sitting {}
    }
    :toggle_pencil => {
      tab.click("Pencil")
      @is_pencil_on = not @is_pencil_on
    }
    :ink_pencil => {
      if not page.pencil.is_empty() { tab.click("Ink the pencil") }
      @change(edit page, page.all_inked())
    }
    :rub_out_pencil => {
      if not page.pencil.is_empty() { tab.click("Rub out the pencil") }
      @change(edit page, Paper { ink: page.ink })
    }

    // pencil.tests has the model of when it's offered, and what it finds.
    :ink_that => if tab.is_visible("Ink that") {
      said = blanks(advice(tab)[2], "You supposed _ at Bass, beat _. So it's _.")
        else panic("what did it say?")
      tab.click("Ink that")
      beat = number_in(said[1]) - 1
      at = page.pencil.find((beat, said[0])) else panic("that wasn't penciled")
      @change(edit page, Paper { ink: page.ink, pencil: page.pencil[..at] }.inked(beat, said[2]))
    }
  }
}

fn badge_for(page: List<Text>, was_ever_whole: Bool) -> Text {
  if page == morning_hollow { return "Recovered" }
  left = page.join("").bytes.count(pitch => pitch == '.')
  progress = if left == 0 { "Has a mistake" } else { "{left} to go" }
  if was_ever_whole { "Recovered · {progress}" } else { progress }
}

fn saved_pencil(tab: BrowserTab) -> List<(Int, Text)> {
  saved = json.decode<Tunebook>(tab.stored(:unsent, "tunebook") else "")
  strokes = saved.saved_game(first_lesson).pencil
  strokes.map(stroke => (Int(stroke.note) / 4, "{stroke.degree}"))
}

// Opening a tab is slow, so this makes a few long runs in place of hundreds of generated ones.
fn play_against_model(moves: [Move], bass: Str, seed: Size) {
  var rng = random.new(seed)
  tabs = [open_nearly_done(), open_tab("/")]
  var page = Paper { ink: with_bass(bass) }
  store_ink(tabs[0], first_lesson, saved_ink(page.ink))
  var sittings = [Sitting {}, Sitting {}]
  var was_ever_whole = false
  for _ in 0..30 {
    move = moves[rng.below(moves.size)]
    (mine, theirs) = if rng.chance(0.2) { (1, 0) } else { (0, 1) }
    before = copy page
    sittings[mine].play(move, tabs[mine], edit page)
    if page != before {
      sittings[theirs] = Sitting { ..sittings[theirs], past: [], future: [] }
    }

    is_whole = page.ink == morning_hollow
    for at, tab in tabs {
      expect tab.texts(css(".cell [aria-pressed=true] .head")).join("")
        == page.all_inked().ink.join("").replace(".", "")
      expect tab.count(css(".cell.penciled")) == page.pencil.size
      expect is_pencil_on(tab) == sittings[at].is_pencil_on
      expect (tab.count(css(".won")) == 1) == is_whole
      expect tab.is_disabled("Undo") == (sittings[at].past.is_empty() or is_whole)
      expect tab.is_disabled("Redo") == sittings[at].future.is_empty()
    }

    // A change puts the tune at the top of the tunebook.
    was_ever_whole = was_ever_whole or is_whole
    if page != before {
      count = if was_ever_whole { "1 tune" } else { "0 tunes" }
      expect read_tunebook(tabs[theirs])[..2]
        == ["You've recovered {count}.", badge_for(page.ink, was_ever_whole)]
      expect saved_pencil(tabs[theirs]) == page.pencil
    }
  }

  tabs[0].reload()
  expect staves(tabs[0]) == page.all_inked().ink
}

test "two tabs agree with a plain model of the page, through a run of random moves" {
  set_time_limit(240s)
  play_against_model(ink_moves, "1214155.", each(0..16))
}

test "two tabs agree with that model when the pencil is used too" {
  set_time_limit(240s)
  play_against_model(ink_moves + pencil_moves, "121415..", each(0..12))
}
