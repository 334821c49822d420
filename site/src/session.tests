import test_tabs { css, open_tab, wait }
import ./choir { Choir }
import ./playing { morning_hollow, open_nearly_done, staves }
import ./silent_choir { SilentChoir }

with test_tabs, Choir = SilentChoir {}

test "undo and redo go a change at a time, and pass over presses that changed nothing" {
  tab = open_tab("/")
  expect tab.is_disabled("Undo") and tab.is_disabled("Redo") and tab.is_disabled("Start over")
  tab.click("Bass, beat 1: 1")
  tab.click("Bass, beat 2: 2")
  tab.click("Bass, beat 1: 1")
  tab.click("Undo")
  expect staves(tab)[3] == "1......."
  tab.click("Undo")
  tab.click("Redo")
  tab.reload()
  expect staves(tab)[3] == "1......."
}

test "undo never reaches into another tune, or another tab's work" {
  tab = open_tab("/")
  tab.click("Bass, beat 1: 1")
  if each(true, false) { tab.click("Next tune") } else { open_tab("/").click("Bass, beat 2: 2") }
  expect tab.is_disabled("Undo")
}

test "a recovered song can't be changed by a stray press, only started over" {
  tab = open_nearly_done()
  tab.double_click("Bass, beat 8: 1")
  for key in ["4", "backspace", "ctrl+z"] { tab.press(key) }
  expect staves(tab) == morning_hollow
  tab.click("Start over")
  wait(3s)
  expect tab.is_visible("27 to go") and tab.count(css("dialog")) == 0
  tab.click("Undo")
  expect staves(tab) == morning_hollow
}

test "no run of random presses upsets the page" {
  set_time_limit(120s)
  open_nearly_done().run_random_steps(80)
}
