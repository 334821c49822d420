// What the tunebook remembers of each tune, and how it lists them.
import json
import test_tabs { css, open_tab, wait }
import ./choir { Choir }
import ./setter { set_leaf }
import ./support/playing {
  agree_to_start_over, one_recovered, open_nearly_done, read_tunebook, recover_and_start_over,
  staves, write_in,
}
import ./support/samples { first_lesson, with_bass }
import ./support/silent_choir { SilentChoir }

with test_tabs, Choir = SilentChoir {}

test "each tune keeps its own work, through a change of level and a reload" {
  tab = open_tab("/")
  tab.click("Next tune")
  tab.click("Bass, beat 8: 4")
  tab.click("Hymn")
  tab.click("Bass, beat 14: 1")
  tab.visit("/")
  expect tab.is_visible("Poplar Springs") and staves(tab)[3].ends_with(".1")
  tab.click("Lesson")
  expect tab.is_visible("No. 2") and staves(tab)[3].ends_with("4")
  tab.click("Previous tune")
  expect staves(tab)[3] == "........"
}

test "the tunebook lists what's begun and what's recovered" {
  tab = open_nearly_done()
  tab.click("Bass, beat 8: 4")
  tab.click("Tunebook")
  expect tab.texts(css(".badge")) == ["Has a mistake"]
  tab.click("Close")
  tab.click("Bass, beat 8: 1")
  tab.click("Hymn")
  tab.click("Bass, beat 14: 1")
  tab.click("Tunebook")
  expect tab.is_visible("You've recovered 1 tune.")
  expect tab.texts(css(".list small")) == ["Hymn No. 1", "Lesson No. 1"]
  expect tab.texts(css(".badge")) == ["50 to go", "Recovered"]
  tab.click("Morning Hollow")
  wait(3s)
  expect tab.is_visible("Hear it in the square") and tab.count(css("dialog")) == 0
}

test "an empty tunebook says what it's for" {
  tab = open_tab("/")
  tab.click("Tunebook")
  expect tab.is_visible("Each tune that you begin is kept here, in this browser.")
}

// The first lesson's song, with 4 for the bass's last note.
const nearly_right: List<Text> = with_bass("12141554")

test "a tune that's played again stays recovered, counts once, and is an ordinary puzzle" {
  set_time_limit(120s)
  tab = open_tab("/")
  recover_and_start_over(tab)
  tab.reload()
  expect read_tunebook(tab) == [one_recovered, "Recovered · 27 to go"]
  expect tab.is_visible("Hint") and not tab.is_visible("Hear it in the square")
  write_in(tab, nearly_right)
  expect read_tunebook(tab) == [one_recovered, "Recovered · Has a mistake"]
  tab.click("Tunebook")
  expect tab.count(css(".badge.success")) == 1
  tab.click("Close")
  tab.click("Bass, beat 8: 1")
  wait(2s)
  expect tab.is_visible("You've recovered Lesson No. 1")
  tab.click("Close")
  expect read_tunebook(tab) == [one_recovered, "Recovered"]
  expect tab.is_visible("Hear it in the square")
}

test "a recovered tune stays so when starting it over is undone and redone" {
  tab = open_tab("/")
  recover_and_start_over(tab)
  expect read_tunebook(tab) == [one_recovered, "Recovered · 27 to go"]
  tab.click("Undo")
  expect read_tunebook(tab) == [one_recovered, "Recovered"]
  tab.click("Redo")
  expect read_tunebook(tab) == [one_recovered, "Recovered · 27 to go"]
}

test "a tune that was full but never right isn't recovered" {
  tab = open_tab("/")
  write_in(tab, nearly_right)
  agree_to_start_over(tab)
  expect read_tunebook(tab) == ["You've recovered 0 tunes.", "27 to go"]
  tab.click("Tunebook")
  expect tab.count(css(".badge")) == 1 and tab.count(css(".badge.success")) == 0
}

test "a tune's pencil is saved in its order, and takes no room when there's none" {
  id = first_lesson
  var game = Game(set_leaf(id).puzzle), book = Tunebook {}
  book.record(id, game)
  expect not json.encode(book).contains("pencil")
  game.write_pencil(31, 1)
  game.write_pencil(0, 6)
  book.record(id, game)
  expect json.encode(book).contains(`"pencil":[{"note":31,"degree":1},{"note":0,"degree":6}]`)
  expect json.decode<Tunebook>(json.encode(book)).saved_game(id).pencil == game.pencil
}
