import json
import test_tabs { BrowserTab, TabStorageArea, css, open_tab, wait }
import ./choir { Choir }
import ./setter { set_leaf }
import ./support/playing {
  agree_to_start_over, click_all, open_nearly_done, read_tunebook, staves, write_in,
}
import ./support/samples { first_lesson, morning_hollow, saved_ink, whole_ink, with_bass }
import ./support/silent_choir { SilentChoir }
import ./words { mark_label }

with test_tabs, Choir = SilentChoir {}

test "each tune keeps its own work, through a change of level and a reload" {
  tab = open_tab("/")
  tab.click("Next tune")
  tab.click("Bass, beat 8: 4")
  tab.click("Hymn")
  tab.click("Bass, beat 14: 1")
  tab.visit("/")
  expect tab.is_visible("Poplar Springs") and staves(tab)[3].ends_with(".1")
  tab.click("Lesson")
  expect tab.is_visible("No. 2") and staves(tab)[3].ends_with("4")
  tab.click("Previous tune")
  expect staves(tab)[3] == "........"
}

test "the address names the tune, and gives a friend the same one" {
  tab = open_tab("/")
  tab.click("Hymn")
  tab.click("Next tune")
  expect tab.address() == "/?tune=hymn-2"
  expect staves(open_tab(tab.address(), browser: "friend")) == staves(tab)
  expect open_tab("/?tune=hymn-9999").is_disabled("Next tune")
}

test "an address that names no tune opens the first lesson" {
  tab = open_tab("/?tune=" + each("hymn-0", "hymn-10000", "psalm-3", "hymn", ""))
  expect tab.is_visible("Morning Hollow") and tab.address() == "/?tune=lesson-1"
}

test "the tunebook lists what's begun and what's recovered" {
  tab = open_nearly_done()
  tab.click("Bass, beat 8: 4")
  tab.click("Tunebook")
  expect tab.texts(css(".badge")) == ["Has a mistake"]
  tab.click("Close")
  tab.click("Bass, beat 8: 1")
  tab.click("Hymn")
  tab.click("Bass, beat 14: 1")
  tab.click("Tunebook")
  expect tab.is_visible("You've recovered 1 tune.")
  expect tab.texts(css(".list small")) == ["Hymn No. 1", "Lesson No. 1"]
  expect tab.texts(css(".badge")) == ["50 to go", "Recovered"]
  tab.click("Morning Hollow")
  wait(3s)
  expect tab.is_visible("Hear it in the square") and tab.count(css("dialog")) == 0
}

test "an empty tunebook says what it's for" {
  tab = open_tab("/")
  tab.click("Tunebook")
  expect tab.is_visible("Each tune that you begin is kept here, in this browser.")
}

test "two tabs on one tune build on each other's work" {
  (first, second) = (open_tab("/"), open_tab("/"))
  first.click("Bass, beat 1: 1")
  second.click("Bass, beat 2: 2")
  first.click("Bass, beat 3: 1")
  expect staves(first)[3] == "121....." and staves(second) == staves(first)
}

// test/crash.mjs shows that what's kept there outlasts a real crash.
test "whatever the page saves, it saves in the one area that outlasts a crash" {
  set_time_limit(120s)
  tab = open_tab("/")
  click_all(tab, ["Bass, beat 1: 1", "Undo", "Redo", "Sound as I choose", "Hymn", "Next tune"])

  tab.run_random_steps(20)
  for area in [TabStorageArea.local, :device, :session, :tab] { expect tab.stored_keys(area) == [] }
  expect tab.stored_keys(:unsent) == ["tunebook"]
}

test "play goes on when the saved text is damaged, or nothing can be saved" {
  tab = open_tab("/")
  tab.store(:unsent, "tunebook", "not a tunebook")
  tab.reload()
  tab.set_storage_full(true)
  tab.click("Bass, beat 1: 1")
  tab.click("Bass, beat 2: 2")
  expect staves(tab)[3] == "12......"
  tab.click("Sound as I choose")
  expect tab.attribute("Sound as I choose", "aria-pressed") == "false"
}

// The fingerprints in published/ are checked in native code, and the page runs as JavaScript.
test "a link opens the very tune that has its fingerprint taken" {
  set_time_limit(120s)
  id = TuneId { level: each(Level.lesson, Level.hymn, Level.anthem), number: each(37, 5000, 9999) }
  leaf = set_leaf(id)
  song = whole_ink(id)
  tab = open_tab("/?tune={id.level.name}-{id.number}")
  expect tab.texts(css(".tune-heading h2")) == [leaf.tune.name]
  expect tab.is_visible("{song.size / 4} beats in {leaf.tune.key.title} major")
  expect tab.texts(css(".mark")).sorted() == leaf.puzzle.sheet.marks.filter_map(mark_label).sorted()
  entry = Entry { id: id, ink: song, is_recovered: true }
  tab.store(:unsent, "tunebook", json.encode(Tunebook { entries: [entry] }))
  expect tab.texts(css(".won [aria-pressed=true]")).size == song.size
}

test "a tunebook that the first version saved still opens, with all its work" {
  tab = open_tab("/")
  entries = [
    `{"id":{"level":"hymn","number":4321},"is_won":true,"choices":"`
      + `53115531464227551164315166147525131625752575351157253511"}`,
    `{"id":{"level":"lesson","number":9999},"is_won":false,"choices":"`
      + `3511.6.41..............27......1"}`,
  ]
  tab.store(:local, "tunebook", `{"is_echoing":false,"entries":[` + entries.join(",") + "]}")
  tab.visit("/")
  expect staves(tab) == ["3.1...7.", "56......", "1.......", "14...2.1"]
  expect tab.attribute("Sound as I choose", "aria-pressed") == "false"
  tab.click("Hymn")
  expect tab.is_visible("Union Mill is whole again")

  // The next save brings all of it along, and from then on the first version's copy isn't needed.
  click_all(tab, ["Lesson", "Bass, beat 1: 4"])
  if each(true, false) { tab.store(:local, "tunebook", none) }
  tab.reload()
  expect staves(tab) == ["3.1...7.", "56......", "1.......", "44...2.1"]
  tab.click("Hymn")
  expect tab.is_visible("Union Mill is whole again")
}

test "work that's done in a tab of the first version isn't saved over" {
  tab = open_tab("/")
  entry = Entry { id: first_lesson, ink: "3" + ".".repeat(31), is_recovered: false }

  tab.store(:local, "tunebook", json.encode(Tunebook { entries: [entry] }))
  tab.click("Bass, beat 1: 1")
  tab.reload()
  expect staves(tab) == ["3.....7.", ".6..17..", "3.......", "1......."]
}

const one_recovered = "You've recovered 1 tune."

// The first lesson's song, with 4 for the bass's last note.
const nearly_right: List<Text> = with_bass("12141554")

fn recover_and_start_over(tab: BrowserTab) {
  write_in(tab, morning_hollow)
  agree_to_start_over(tab)
}

test "a tune that's played again stays recovered, counts once, and is an ordinary puzzle" {
  set_time_limit(120s)
  tab = open_tab("/")
  recover_and_start_over(tab)
  tab.reload()
  expect read_tunebook(tab) == [one_recovered, "Recovered · 27 to go"]
  expect tab.is_visible("Hint") and not tab.is_visible("Hear it in the square")
  write_in(tab, nearly_right)
  expect read_tunebook(tab) == [one_recovered, "Recovered · Has a mistake"]
  tab.click("Tunebook")
  expect tab.count(css(".badge.success")) == 1
  tab.click("Close")
  tab.click("Bass, beat 8: 1")
  wait(2s)
  expect tab.is_visible("You've recovered Lesson No. 1")
  tab.click("Close")
  expect read_tunebook(tab) == [one_recovered, "Recovered"]
  expect tab.is_visible("Hear it in the square")
}

test "a recovered tune stays so when starting it over is undone and redone" {
  tab = open_tab("/")
  recover_and_start_over(tab)
  expect read_tunebook(tab) == [one_recovered, "Recovered · 27 to go"]
  tab.click("Undo")
  expect read_tunebook(tab) == [one_recovered, "Recovered"]
  tab.click("Redo")
  expect read_tunebook(tab) == [one_recovered, "Recovered · 27 to go"]
}

test "a tune that was full but never right isn't recovered" {
  tab = open_tab("/")
  write_in(tab, nearly_right)
  agree_to_start_over(tab)
  expect read_tunebook(tab) == ["You've recovered 0 tunes.", "27 to go"]
  tab.click("Tunebook")
  expect tab.count(css(".badge")) == 1 and tab.count(css(".badge.success")) == 0
}

test "a tune that's recovered in one tab stays so when it's played again in another" {
  (first, second) = (open_tab("/"), open_tab("/"))
  recover_and_start_over(first)
  second.click("Bass, beat 8: 1")
  for tab in [first, second] {
    expect read_tunebook(tab) == [one_recovered, "Recovered · 26 to go"]
  }
}

// This is just as it was saved by the versions that knew nothing of replays.
const first_lesson_won = `{"entries":[{"id":{"level":"lesson","number":1},`
  + `"choices":"`
  + saved_ink(morning_hollow)
  + `","is_won":true}],"is_echoing":true}`

test "a tune that an earlier version saved as recovered stays so when it's started over" {
  tab = open_tab("/")
  tab.store(each(TabStorageArea.unsent, TabStorageArea.local), "tunebook", first_lesson_won)
  tab.reload()
  expect read_tunebook(tab) == [one_recovered, "Recovered"]
  agree_to_start_over(tab)
  tab.reload()
  expect read_tunebook(tab) == [one_recovered, "Recovered · 27 to go"]
}

test "a tab that never heard of a win doesn't save over it" {
  tab = open_tab("/")
  tab.store(:unsent, "tunebook", first_lesson_won, is_heard: false)
  tab.click("Bass, beat 8: 1")
  expect read_tunebook(tab) == [one_recovered, "Recovered · 26 to go"]
}

test "a win that couldn't be saved is kept by the next save that works" {
  tab = open_nearly_done()
  tab.set_storage_full(true)
  tab.click("Bass, beat 8: 1")
  tab.set_storage_full(false)
  agree_to_start_over(tab)
  tab.reload()
  expect read_tunebook(tab) == [one_recovered, "Recovered · 27 to go"]
}

test "a replayed tune stays recovered when an earlier version saves the tunebook again" {
  tab = open_tab("/")
  recover_and_start_over(tab)
  saved = tab.stored(:unsent, "tunebook") else ""
  expect saved.contains(`"is_won":true,"is_replay":true`)
  tab.store(:unsent, "tunebook", saved.replace(`,"is_replay":true`, ""))
  expect read_tunebook(tab) == [one_recovered, "Recovered · 27 to go"]
}

test "on a phone, the longest badge leaves room for its tune's name and number" {
  tab = open_tab("/")
  tab.resize(320, 640)
  id = TuneId { level: :anthem, number: 9999 }
  entry = Entry { id: id, ink: "1".repeat(112), is_recovered: true, is_replay: true }
  tab.store(:unsent, "tunebook", json.encode(Tunebook { entries: [entry] }))
  tab.click("Tunebook")
  expect tab.texts(css(".badge")) == ["Recovered · Has a mistake"]
  expect not tab.overflows_horizontally(css("dialog, dialog *"))
}

test "a tune's pencil is saved in its order, and takes no room when there's none" {
  id = first_lesson
  var game = Game(set_leaf(id).puzzle), book = Tunebook {}
  book.record(id, game)
  expect not json.encode(book).contains("pencil")
  game.write_pencil(31, 1)
  game.write_pencil(0, 6)
  book.record(id, game)
  expect json.encode(book).contains(`"pencil":[{"note":31,"degree":1},{"note":0,"degree":6}]`)
  expect json.decode<Tunebook>(json.encode(book)).saved_game(id).pencil == game.pencil
}

test "a link to no tune, or a change of level, goes back to the tune that was last worked on" {
  tab = open_tab("/?tune=hymn-12")
  click_all(tab, ["Hint", "Explain", "Write it in"])
  tab.visit("/?tune=psalm-3")
  expect tab.is_visible("No. 12") and tab.address() == "/?tune=hymn-12"
  click_all(tab, ["Next tune", "Hymn"])
  expect tab.is_visible("No. 13") and tab.address() == "/?tune=hymn-13"
  click_all(tab, ["Lesson", "Hymn"])
  expect tab.is_visible("No. 12") and tab.address() == "/?tune=hymn-12"
}

// Earlier versions read and write this text too, so no renaming in the code may show in it.
test "a save is written just as it always has been" {
  tab = open_tab("/")
  click_all(tab, ["Treble, beat 1: 3", "Pencil", "Bass, beat 8: 1"])
  expect tab.stored(:unsent, "tunebook")
    == `{"entries":[{"id":{"level":"lesson","number":1},"choices":"3.3..6...........1...7..7.......",`
      + `"is_won":false,"is_replay":false,"pencil":[{"note":31,"degree":1}]}],"is_echoing":true}`
}
