// Where the tunebook is kept and in what words, and what happens to an earlier version's save, to a
// damaged one, and when nothing can be saved.
import json
import test_tabs { TabStorageArea, open_tab }
import ./choir { Choir }
import ./support/playing {
  agree_to_start_over, click_all, one_recovered, open_nearly_done, read_tunebook,
  recover_and_start_over, staves,
}
import ./support/samples { first_lesson, first_lesson_won }
import ./support/silent_choir { SilentChoir }
import ./tunebook { Entry }

with test_tabs, Choir = SilentChoir {}

// Earlier versions read and write this text too, so no renaming in the code may show in it.
test "a save is written just as it always has been" {
  tab = open_tab("/")
  click_all(tab, ["Treble, beat 1: 3", "Pencil", "Bass, beat 8: 1"])
  expect tab.stored(:unsent, "tunebook")
    == `{"entries":[{"id":{"level":"lesson","number":1},"choices":"3.3..6...........1...7..7.......",`
      + `"is_won":false,"is_replay":false,"pencil":[{"note":31,"degree":1}]}],"is_echoing":true}`
}

// test/crash.mjs shows that what's kept there outlasts a real crash.
test "whatever the page saves, it saves in the one area that outlasts a crash" {
  set_time_limit(120s)
  tab = open_tab("/")
  click_all(tab, ["Bass, beat 1: 1", "Undo", "Redo", "Sound as I choose", "Hymn", "Next tune"])

  tab.run_random_steps(20)
  for area in [TabStorageArea.local, :device, :session, :tab] { expect tab.stored_keys(area) == [] }
  expect tab.stored_keys(:unsent) == ["tunebook"]
}

test "play goes on when the saved text is damaged, or nothing can be saved" {
  tab = open_tab("/")
  tab.store(:unsent, "tunebook", "not a tunebook")
  tab.reload()
  tab.set_storage_full(true)
  tab.click("Bass, beat 1: 1")
  tab.click("Bass, beat 2: 2")
  expect staves(tab)[3] == "12......"
  tab.click("Sound as I choose")
  expect tab.attribute("Sound as I choose", "aria-pressed") == "false"
}

test "a win that couldn't be saved is kept by the next save that works" {
  tab = open_nearly_done()
  tab.set_storage_full(true)
  tab.click("Bass, beat 8: 1")
  tab.set_storage_full(false)
  agree_to_start_over(tab)
  tab.reload()
  expect read_tunebook(tab) == [one_recovered, "Recovered · 27 to go"]
}

test "writing in pencil keeps ink that couldn't be saved" {
  tab = open_tab("/")
  tab.click("Bass, beat 1: 1")
  tab.set_storage_full(true)
  click_all(tab, ["Bass, beat 2: 2", "Pencil", "Bass, beat 8: 1"])
  expect staves(tab)[3] == "12.....1"
  tab.set_storage_full(false)
  tab.click("Rub out the pencil")
  tab.reload()
  expect staves(tab)[3] == "12......"
}

test "a tunebook that the first version saved still opens, with all its work" {
  tab = open_tab("/")
  entries = [
    `{"id":{"level":"hymn","number":4321},"is_won":true,"choices":"`
      + `53115531464227551164315166147525131625752575351157253511"}`,
    `{"id":{"level":"lesson","number":9999},"is_won":false,"choices":"`
      + `3511.6.41..............27......1"}`,
  ]
  tab.store(:local, "tunebook", `{"is_echoing":false,"entries":[` + entries.join(",") + "]}")
  tab.visit("/")
  expect staves(tab) == ["3.1...7.", "56......", "1.......", "14...2.1"]
  expect tab.attribute("Sound as I choose", "aria-pressed") == "false"
  tab.click("Hymn")
  expect tab.is_visible("Union Mill is whole again")

  // The next save brings all of it along, and from then on the first version's copy isn't needed.
  click_all(tab, ["Lesson", "Bass, beat 1: 4"])
  if each(true, false) { tab.store(:local, "tunebook", none) }
  tab.reload()
  expect staves(tab) == ["3.1...7.", "56......", "1.......", "44...2.1"]
  tab.click("Hymn")
  expect tab.is_visible("Union Mill is whole again")
}

test "work that's done in a tab of the first version isn't saved over" {
  tab = open_tab("/")
  entry = Entry { id: first_lesson, ink: "3" + ".".repeat(31), is_recovered: false }

  tab.store(:local, "tunebook", json.encode(Tunebook { entries: [entry] }))
  tab.click("Bass, beat 1: 1")
  tab.reload()
  expect staves(tab) == ["3.....7.", ".6..17..", "3.......", "1......."]
}

test "a tune that an earlier version saved as recovered stays so when it's started over" {
  tab = open_tab("/")
  tab.store(each(TabStorageArea.unsent, TabStorageArea.local), "tunebook", first_lesson_won)
  tab.reload()
  expect read_tunebook(tab) == [one_recovered, "Recovered"]
  agree_to_start_over(tab)
  tab.reload()
  expect read_tunebook(tab) == [one_recovered, "Recovered · 27 to go"]
}

test "a replayed tune stays recovered when an earlier version saves the tunebook again" {
  tab = open_tab("/")
  recover_and_start_over(tab)
  saved = tab.stored(:unsent, "tunebook") else ""
  expect saved.contains(`"is_won":true,"is_replay":true`)
  tab.store(:unsent, "tunebook", saved.replace(`,"is_replay":true`, ""))
  expect read_tunebook(tab) == [one_recovered, "Recovered · 27 to go"]
}
