// What the card concludes from a red trial, and what Ink that then does. pencil.tests tries the
// same reasoning with no page.
import test_tabs { BrowserTab, css, open_tab }
import ./choir { Choir }
import ./support/playing { advice, click_all, is_pencil_on, open_standstill, pencil_heard, staves }
import ./support/silent_choir { SilentChoir }

with test_tabs, Choir = SilentChoir {}

fn expect_4_disproved_as_only_guess(tab: BrowserTab) {
  expect pencil_heard(tab)
    == ["Treble, beat 16: 4, in pencil, supposed", "Treble, beat 17: 3, in pencil"]
  expect tab.count(css(".query")) == 1 and tab.count(css("#note-60 .query")) == 1
  expect tab.count(css("#note-60.broken, #note-64.broken")) == 2
  expect advice(tab) == [
    "Mind the mark",
    "Treble, beat 17: 3 isn't a leap from the 4 on beat 16.",
    "You supposed 4 at Treble, beat 16. So it's 1.",
  ]
  expect tab.is_visible("25 to go") and tab.is_visible("Ink that")
}

test "one supposed pitch that leads to a broken mark settles its note, in one step of Undo" {
  set_time_limit(120s)
  tab = open_standstill()
  click_all(tab, ["Pencil", "Treble, beat 16: 4"])
  expect tab.count(css("#note-60 .query")) == 1 and tab.count(css(".broken")) == 0
  tab.click("Treble, beat 17: 3")
  expect_4_disproved_as_only_guess(tab)
  tab.click("Ink that")
  expect staves(tab)[0][15..17] == "1." and pencil_heard(tab) == [] and tab.is_visible("24 to go")
  tab.click("Undo")
  expect_4_disproved_as_only_guess(tab)
}

fn expect_no_guess_disproved(tab: BrowserTab) {
  expect tab.count(css(".query")) == 2 and not tab.is_visible("Ink that")
  expect advice(tab)[2..] == ["You've supposed 2 pitches, so this doesn't show which is wrong."]
}

// The 4 still fails by itself, since the earlier 3 follows from it.
fn expect_4_disproved_as_second_guess(tab: BrowserTab) {
  expect tab.count(css(".query")) == 2 and tab.is_visible("Ink that")
  expect advice(tab)[2..] == ["You supposed 4 at Treble, beat 16. So it's 1."]
}

test "the same pitches in the other order are both supposed, and their order is saved" {
  set_time_limit(120s)
  tab = open_standstill()
  click_all(tab, ["Pencil", "Treble, beat 17: 3", "Treble, beat 16: 4"])
  expect_4_disproved_as_second_guess(tab)
  tab.reload()
  expect_4_disproved_as_second_guess(tab)
  expect not is_pencil_on(tab)
  second = open_tab("/?tune=anthem-1")
  expect_4_disproved_as_second_guess(second)

  // Merely coming back to a note doesn't move it in the order.
  click_all(tab, ["Pencil", "Treble, beat 17: 3, in pencil, supposed"])
  expect_4_disproved_as_second_guess(tab)
  click_all(tab, ["Treble, beat 17: 3, in pencil, supposed", "Treble, beat 17: 3"])
  expect_4_disproved_as_only_guess(tab)
  expect pencil_heard(second) == pencil_heard(tab)
  click_all(tab, ["Undo", "Undo"])
  expect_4_disproved_as_second_guess(tab)
}

test "pencil that follows and still breaks a rule shows a mistake in the ink, which a hint finds" {
  tab = open_tab("/")
  click_all(tab, ["Tenor, beat 8: 4", "Pencil", "Tenor, beat 8: 1"])
  tab.press("backspace")
  expect staves(tab)[2] == "3......4" and pencil_heard(tab) == [] and tab.count(css(".broken")) == 0
  tab.click("Bass, beat 8: 1")
  expect pencil_heard(tab) == ["Bass, beat 8: 1, in pencil"]
  expect tab.count(css("#note-30.broken, #note-31.broken")) == 2 and not tab.is_visible("Ink that")
  expect advice(tab)[2..] == ["Your pencil follows from your ink, so the ink has a mistake."]
  tab.click("Hint")
  expect advice(tab)[0] == "Hint: Tenor, beat 8"
  tab.click("Rub it out")
  expect staves(tab)[2] == "3......." and pencil_heard(tab) == ["Bass, beat 8: 1, in pencil"]
}

test "a hint takes no notice of wrong pencil, and writes over it in ink" {
  tab = open_tab("/")
  click_all(tab, ["Pencil", "Alto, beat 1: 2"])
  expect tab.count(css("#note-1.broken")) == 1 and tab.is_visible("Ink that")
  expect advice(tab)[2..] == ["You supposed 2 at Alto, beat 1. So it's 5."]
  tab.click("Hint")
  expect advice(tab)
    == ["Hint: Alto, beat 1", "You can settle this note with the rule “No clashes”."]
  expect not tab.is_visible("Ink that")
  click_all(tab, ["Explain", "Write it in"])
  expect staves(tab)[1] == "56..17.." and pencil_heard(tab) == []
  expect is_pencil_on(tab) and tab.is_visible("26 to go")
}

test "the card adds nothing while the ink breaks a rule by itself" {
  tab = open_tab("/")
  click_all(tab, ["Bass, beat 8: 4", "Pencil", "Alto, beat 1: 2"])
  expect advice(tab) == ["No clashes", "Alto, beat 1: 2 clashes with the tenor's 3."]
  expect not tab.is_visible("Ink that")
}

test "Ink that leaves the pencil that was written before the supposed pitch" {
  tab = open_tab("/")
  click_all(tab, ["Pencil", "Bass, beat 8: 1", "Alto, beat 1: 2"])
  expect advice(tab)[2..] == ["You supposed 2 at Alto, beat 1. So it's 5."]
  tab.click("Ink that")
  expect staves(tab)[1] == "56..17.." and tab.is_visible("26 to go")
  expect pencil_heard(tab) == ["Bass, beat 8: 1, in pencil"]
}

test "the card speaks of the latest trial, and Ink that leaves an earlier one standing" {
  tab = open_tab("/")
  click_all(tab, ["Pencil", "Treble, beat 1: 3", "Bass, beat 8: 4"])
  expect tab.count(css(".query")) == 2
  expect tab.count(css(".cell.broken")) == 1 and tab.count(css("#note-31.broken")) == 1
  expect advice(tab)[2..] == ["You supposed 4 at Bass, beat 8. So it's 1."]
  expect tab.texts(css(".coach button"))[0] == "Ink that"

  // Ink the pencil may take its place, and mustn't get the second half of a double click.
  if each(true, false) {
    tab.click("Ink that")
  } else {
    tab.resize(640, 800)
    tab.double_click("Ink that")
  }

  expect staves(tab)[3] == ".......1" and tab.is_visible("26 to go")
  expect pencil_heard(tab) == ["Treble, beat 1: 3, in pencil, supposed"]
}

fn expect_4_disproved_as_second_trial(tab: BrowserTab) {
  expect pencil_heard(tab) == [
    "Treble, beat 16: 4, in pencil, supposed",
    "Treble, beat 17: 3, in pencil",
    "Tenor, beat 22: 5, in pencil, supposed",
    "Bass, beat 22: 5, in pencil",
  ]
  expect advice(tab)[2..] == ["You supposed 4 at Treble, beat 16. So it's 1."]
  expect tab.is_visible("25 to go")
}

test "the latest trial outlasts a reload, and one Undo takes back all that Ink that did" {
  set_time_limit(120s)
  tab = open_standstill()
  click_all(tab, [
    "Pencil", "Tenor, beat 22: 5", "Bass, beat 22: 5", "Treble, beat 16: 4", "Treble, beat 17: 3",
  ])
  expect_4_disproved_as_second_trial(tab)
  if each(false, true) { tab.reload() }
  expect_4_disproved_as_second_trial(tab)
  tab.click("Ink that")
  expect staves(tab)[0][15..17] == "1." and tab.is_visible("24 to go")
  expect pencil_heard(tab)
    == ["Tenor, beat 22: 5, in pencil, supposed", "Bass, beat 22: 5, in pencil"]
  tab.click("Undo")
  expect_4_disproved_as_second_trial(tab)
}

test "the card speaks of the latest trial however many came before it" {
  set_time_limit(120s)
  tab = open_standstill()
  click_all(tab, [
    "Pencil", "Tenor, beat 22: 2", "Alto, beat 16: 6", "Treble, beat 18: 1", "Bass, beat 18: 5",
  ])
  expect tab.count(css(".query")) == 3 and tab.count(css("#note-71 .query")) == 0
  expect tab.count(css(".cell.broken")) == 2
    and tab.count(css("#note-68.broken, #note-71.broken")) == 2
  expect advice(tab)[2..] == ["You supposed 1 at Treble, beat 18. So it's 4."]
  tab.click("Ink that")
  expect pencil_heard(tab)
    == ["Alto, beat 16: 6, in pencil, supposed", "Tenor, beat 22: 2, in pencil, supposed"]
  expect tab.count(css(".broken")) == 0
}

test "the card doesn't speak of a latest trial that isn't red" {
  set_time_limit(120s)
  tab = open_standstill()
  click_all(tab, ["Pencil", "Treble, beat 16: 4", "Treble, beat 17: 3", "Tenor, beat 22: 5"])
  expect tab.count(css(".cell.broken")) == 2
    and tab.count(css("#note-60.broken, #note-64.broken")) == 2
  expect_no_guess_disproved(tab)
}

test "a trial may rest on earlier pencil that follows from the ink" {
  tab = open_tab("/")
  click_all(tab, ["Pencil", "Bass, beat 8: 1", "Treble, beat 1: 3", "Tenor, beat 8: 4"])
  expect tab.count(css(".query")) == 2 and tab.count(css("#note-31 .query")) == 0
  expect advice(tab)[2..] == ["You supposed 4 at Tenor, beat 8. So it's 1."]
  tab.click("Ink that")
  expect staves(tab)[2] == "3......1" and tab.is_visible("26 to go")
  expect pencil_heard(tab)
    == ["Treble, beat 1: 3, in pencil, supposed", "Bass, beat 8: 1, in pencil"]
}

test "two red trials are settled one after the other, the latest first" {
  tab = open_tab("/")
  click_all(tab, ["Pencil", "Alto, beat 1: 2", "Bass, beat 8: 4"])
  expect tab.count(css(".broken .query")) == 2
  expect advice(tab)[2..] == ["You supposed 4 at Bass, beat 8. So it's 1."]
  tab.click("Ink that")
  expect advice(tab)[2..] == ["You supposed 2 at Alto, beat 1. So it's 5."]
  tab.click("Ink that")
  expect pencil_heard(tab) == [] and tab.is_visible("25 to go")
}

// The song has the tenor's 6. The card mustn't say that it's 3, or let on which order is which.
test "a trial that's red only against an earlier guess shows nothing, whichever of them is wrong" {
  set_time_limit(120s)
  tab = open_standstill()
  tab.click("Pencil")
  click_all(
    tab,
    each(["Tenor, beat 22: 2", "Tenor, beat 23: 6"], ["Tenor, beat 23: 6", "Tenor, beat 22: 2"]),
  )
  expect tab.count(css("#note-86.broken, #note-90.broken")) == 2
  expect_no_guess_disproved(tab)
}

// The song has the tenor's 5.
test "the card trusts wrong ink that isn't red, and a hint still finds it" {
  tab = open_tab("/")
  click_all(tab, ["Treble, beat 3: 6", "Pencil", "Tenor, beat 3: 5"])
  expect advice(tab)[2..] == ["You supposed 5 at Tenor, beat 3. So it's 2."]
  tab.click("Ink that")
  expect staves(tab)[2] == "3.2....." and pencil_heard(tab) == []
  expect tab.count(css(".broken")) == 0 and tab.is_visible("25 to go")
  tab.click("Hint")
  expect advice(tab) == ["Hint: Treble, beat 3", "This pitch can't be part of the finished song."]
}
