// What the card says on arrival, of a selected note, and of a broken rule or mark.
import test_tabs { open_tab }
import ./choir { Choir }
import ./support/playing { advice, click_all, write_in }
import ./support/silent_choir { SilentChoir }

with test_tabs, Choir = SilentChoir {}

test "the welcome says which notes are given, without calling them ink" {
  expect advice(open_tab("/"))[1].ends_with(" Solid notes without color are given.")
}

test "a selected note's marks are put into words" {
  tab = open_tab("/")
  expect advice(tab)[0] == "Which note is it?" and tab.is_visible("27 to go")
  tab.click("Alto, beat 7: 5")
  expect advice(tab) == [
    "Alto, beat 7",
    "An oval is 2 or 5.",
    "It's a leap from beat 8.",
    "It's a 4th above the tenor.",
  ]
  expect tab.is_visible("26 to go")
}

test "a broken rule or mark is explained from the note that was pressed" {
  tab = open_tab("/")
  tab.click("Bass, beat 2: 5")
  expect advice(tab) == ["No clashes", "Bass, beat 2: 5 clashes with the alto's 6."]
  write_in(tab, ["..31....", "........", "........", "........"])
  expect advice(tab) == ["Mind the mark", "Treble, beat 4: 1 isn't a step from the 3 on beat 3."]
  tab.click("Bass, beat 8: 4")
  expect advice(tab) == ["Come home", "Bass, beat 8: 4 doesn't bring the bass home to 1."]
}

test "the welcome suggests the bass's last note only while that has neither ink nor pencil" {
  tab = open_tab("/")
  welcome = advice(tab)
  expect welcome[0] == "Which note is it?"
  expect welcome[2..] == ["Try starting with the bass's last note."]
  click_all(tab, ["Pencil", "Bass, beat 8: 1"])
  tab.reload()
  expect advice(tab) == welcome[..2]
  tab.click("Rub out the pencil")
  expect advice(tab) == welcome
}

test "the card says why a given note is given" {
  tab = open_tab("/")
  tab.click("Tenor, beat 1: 3, given")
  expect advice(tab) == ["Tenor, beat 1", "A rectangle is 3 or 6.", "This one is printed as 3."]
  tab.click("Treble, beat 7: 7, given")
  expect advice(tab) == ["Treble, beat 7", "A diamond is always 7."]
}
