// Undo, Redo and Start over, and that no slip loses a player's work.
import test_tabs { BrowserTab, css, open_tab, wait }
import ./choir { Choir }
import ./support/playing {
  agree_to_start_over, click_all, is_pencil_on, open_nearly_done, pencil_heard, read_tunebook,
  staves,
}
import ./support/samples { morning_hollow }
import ./support/silent_choir { SilentChoir }

with test_tabs, Choir = SilentChoir {}

test "undo and redo go a change at a time, and pass over presses that changed nothing" {
  tab = open_tab("/")
  expect tab.is_disabled("Undo") and tab.is_disabled("Redo") and tab.is_disabled("Start over")
  tab.click("Bass, beat 1: 1")
  tab.click("Bass, beat 2: 2")
  tab.click("Bass, beat 1: 1")
  tab.click("Undo")
  expect staves(tab)[3] == "1......."
  tab.click("Undo")
  tab.click("Redo")
  tab.reload()
  expect staves(tab)[3] == "1......."
}

test "undo never reaches into another tune, or another tab's work" {
  tab = open_tab("/")
  tab.click("Bass, beat 1: 1")
  if each(true, false) { tab.click("Next tune") } else { open_tab("/").click("Bass, beat 2: 2") }
  expect tab.is_disabled("Undo")
}

test "a recovered song can't be changed by a stray press, only started over" {
  tab = open_nearly_done()
  tab.double_click("Bass, beat 8: 1")
  for key in ["4", "backspace", "ctrl+z"] { tab.press(key) }
  expect staves(tab) == morning_hollow
  agree_to_start_over(tab)
  wait(3s)
  expect tab.is_visible("27 to go") and tab.count(css("dialog")) == 0
  tab.click("Undo")
  expect staves(tab) == morning_hollow
}

test "a slip onto Start over costs nothing, even if the player then goes away and comes back" {
  tab = open_nearly_done()
  before = staves(tab)
  tab.click("Start over")
  tab.press("escape")
  click_all(tab, each(["Next tune", "Previous tune"], ["Hymn", "Lesson"]))
  tab.press("ctrl+z")
  expect staves(tab) == before
}

test "the question about starting over is declined by Enter, and doesn't outlast its tune" {
  tab = open_nearly_done()
  tab.press_in("Start over", "enter")
  expect tab.is_visible("Start Morning Hollow over?")
  tab.press("enter")
  expect tab.is_visible("1 to go") and tab.count(css("dialog")) == 0

  // The square opens over the question, and leads on to another tune.
  tab.click("Bass, beat 8: 1")
  tab.click("Start over")
  wait(2s)
  tab.click("Turn the page")
  expect tab.is_visible("No. 2") and tab.count(css("dialog")) == 0
}

// The label of each button, apart from the notes' readings.
fn buttons(tab: BrowserTab) -> List<Text> {
  shown = tab.screen().split('[').list()[1..].map(rest => "{rest.cut(']').0}")
  shown.filter(label => not label.contains(", beat ")).map(label => "{label.cut(',').0}")
}

const inked = ".settled:not(.penciled)"

// Presses each button, and lists those that take more than one pitch of ink from what's saved,
// which `witness` shows. Undo doesn't outlast a reload, so it's no excuse for taking more.
fn costly_buttons(tab: BrowserTab, witness: BrowserTab, come_back: fn()) -> List<Text> {
  var costly = List<Text>()
  for label in buttons(tab) {
    if tab.is_disabled(label) { continue }
    before = witness.count(css(inked))
    tab.click(label)
    tab.press("escape")
    if witness.count(css(inked)) < before - 1 { costly.push(label) }
    come_back()
  }

  costly
}

test "pressed one after another, no button takes more than one pitch of ink, won or not" {
  set_time_limit(120s)
  (tab, witness) = (open_nearly_done(), open_tab("/"))
  tab.click("Bass, beat 8: " + each("4", "1"))
  expect buttons(tab).has("Start over")
  expect costly_buttons(tab, witness, () => click_all(tab, ["Tunebook", "Morning Hollow"])) == []
}

// The pencil's buttons go once one is pressed, so the pencil is put back after each press.
test "with a red trial on the page, no button takes more than one pitch of ink" {
  set_time_limit(240s)
  (tab, witness) = (open_nearly_done(), open_tab("/"))
  click_all(tab, ["Pencil", "Bass, beat 8: 4"])
  expect buttons(tab).has("Ink that") and buttons(tab).has("Rub out the pencil")
  saved = tab.stored(:unsent, "tunebook")
  costly = costly_buttons(tab, witness, () => {
    tab.store(:unsent, "tunebook", saved)
    witness.store(:unsent, "tunebook", saved)
    tab.visit("/?tune=lesson-1")
    expect witness.count(css(inked)) == 31
  })

  expect costly == []
}

test "picking the open tune from the tunebook leaves its changes there to be undone" {
  tab = open_tab("/")
  click_all(tab, ["Bass, beat 1: 1", "Tunebook", "Morning Hollow"])
  tab.press("ctrl+z")
  expect staves(tab)[3] == "........"
}

test "no run of random presses upsets the page" {
  set_time_limit(120s)
  open_nearly_done().run_random_steps(80)
}

test "pencil stays with its tune, and Pencil is off on coming back" {
  tab = open_tab("/")
  click_all(tab, ["Pencil", "Bass, beat 8: 1", "Next tune"])
  expect pencil_heard(tab) == [] and not is_pencil_on(tab)
  click_all(tab, ["Pencil", "Previous tune"])
  expect pencil_heard(tab) == ["Bass, beat 8: 1, in pencil"] and not is_pencil_on(tab)
  expect read_tunebook(tab) == ["You've recovered 0 tunes.", "27 to go"]
  tab.click("Bass, beat 8: 1, in pencil")
  expect staves(tab)[3] == ".......1" and pencil_heard(tab) == [] and tab.is_visible("26 to go")
}

test "Start over is offered for pencil alone, and rubs it out" {
  tab = open_tab("/")
  click_all(tab, ["Pencil", "Bass, beat 8: 1", "Start over", "Rub them out"])
  expect pencil_heard(tab) == [] and tab.is_disabled("Start over")
}
