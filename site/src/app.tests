// A first visit, and opening a tune by its level, by turning the page or by a link.
import json
import test_tabs { css, open_tab, wait }
import ./setter { set_leaf }
import ./support/playing { advice, click_all, staves, write_in }
import ./support/samples { morning_hollow, whole_ink }
import ./support/silent_choir { SilentChoir }
import ./tune { TuneId }
import ./tunebook { Entry, Tunebook }
import ./words { mark_label }

with test_tabs, Choir = SilentChoir {}

test "the first lesson shows its given pitches, its marks and the rules" {
  tab = open_tab("/")
  expect tab.texts(css(".tune-heading h2")) == ["Morning Hollow"]
  expect staves(tab) == ["......7.", ".6..17..", "3.......", "........"]
  expect tab.texts(css(".motion")) == ["step", "leap"]
  expect tab.texts(css(".distance")) == ["4th", "4th", "3rd", "3rd", "5th"]
  expect tab.texts(css("#note-8 .mark")) == ["step"] and tab.texts(css("#note-22 .mark")) == ["5th"]
  expect tab.count(css(".rules li")) == 4
}

test "the levels are longer, and the pages turn" {
  tab = open_tab("/")
  expect tab.is_disabled("Previous tune")
  tab.click("Next tune")
  expect tab.is_visible("No. 2") and tab.is_visible("Chestnut Chapel")
  tab.click("Hymn")
  expect tab.count(css(".cell")) == 56
  tab.click("Anthem")
  expect tab.count(css(".cell")) == 112 and tab.count(css(".line-end")) == 16
}

test "a short tune can be opened from the far end of a long one, in mid-song" {
  tab = open_tab("/?tune=anthem-1")
  tab.click("Bass, beat 28: 1")
  tab.click("Hint")
  tab.click("Lesson")
  expect tab.is_visible("27 to go") and tab.browser_messages().is_empty()
}

test "the address names the tune, and gives a friend the same one" {
  tab = open_tab("/")
  tab.click("Hymn")
  tab.click("Next tune")
  expect tab.address() == "/?tune=hymn-2"
  expect staves(open_tab(tab.address(), browser: "friend")) == staves(tab)
  expect open_tab("/?tune=hymn-9999").is_disabled("Next tune")
}

test "an address that names no tune opens the first lesson" {
  tab = open_tab("/?tune=" + each("hymn-0", "hymn-10000", "psalm-3", "hymn", ""))
  expect tab.is_visible("Morning Hollow") and tab.address() == "/?tune=lesson-1"
}

test "a link to no tune, or a change of level, goes back to the tune that was last worked on" {
  tab = open_tab("/?tune=hymn-12")
  click_all(tab, ["Hint", "Explain", "Write it in"])
  tab.visit("/?tune=psalm-3")
  expect tab.is_visible("No. 12") and tab.address() == "/?tune=hymn-12"
  click_all(tab, ["Next tune", "Hymn"])
  expect tab.is_visible("No. 13") and tab.address() == "/?tune=hymn-13"
  click_all(tab, ["Lesson", "Hymn"])
  expect tab.is_visible("No. 12") and tab.address() == "/?tune=hymn-12"
}

// The fingerprints in published/ are checked in native code, and the page runs as JavaScript.
test "a link opens the very tune that has its fingerprint taken" {
  set_time_limit(120s)
  id = TuneId { level: each(Level.lesson, Level.hymn, Level.anthem), number: each(37, 5000, 9999) }
  leaf = set_leaf(id)
  song = whole_ink(id)
  tab = open_tab("/?tune={id.level.name}-{id.number}")
  expect tab.texts(css(".tune-heading h2")) == [leaf.tune.name]
  expect tab.is_visible("{song.size / 4} beats in {leaf.tune.key.title} major")
  expect tab.texts(css(".mark")).sorted() == leaf.puzzle.sheet.marks.filter_map(mark_label).sorted()
  entry = Entry { id: id, ink: song, is_recovered: true }
  tab.store(:unsent, "tunebook", json.encode(Tunebook { entries: [entry] }))
  expect tab.texts(css(".won [aria-pressed=true]")).size == song.size
}

test "the README's worked example goes just as it's shown" {
  set_time_limit(120s)
  tab = open_tab("/")
  expect tab.is_visible("Morning Hollow") and tab.is_visible("27 to go")
  tab.click("Bass, beat 8: 1")
  expect tab.is_visible("26 to go")

  tab.click("Alto, beat 1: 2")
  expect tab.count(css("#note-1.broken")) == 1
  expect advice(tab)[1..] == ["Alto, beat 1: 2 clashes with the tenor's 3."]
  tab.click("Alto, beat 1: 5")
  expect tab.count(css(".broken")) == 0

  click_all(tab, ["Hint", "Explain"])
  expect advice(tab) == ["Hint: Treble, beat 1", "It's 3, because 6 clashes with the alto's 5."]
  tab.click("Write it in")
  expect tab.is_visible("24 to go")

  click_all(tab, ["Pencil", "Tenor, beat 8: 4"])
  expect tab.texts(css("#note-30.broken .query")) == ["?"]
  expect advice(tab).last() == "You supposed 4 at Tenor, beat 8. So it's 1."
  tab.click("Ink that")
  expect tab.is_visible("23 to go")

  tab.click("Pencil")
  write_in(tab, morning_hollow)
  wait(2s)
  expect tab.is_visible("You've recovered Lesson No. 1")
}
