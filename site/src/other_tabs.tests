// What a tab does about another's saves, whether or not it has heard of them yet.
import test_tabs { open_tab }
import ./choir { Choir }
import ./support/playing {
  advice, click_all, is_pencil_on, one_recovered, pencil_heard, read_tunebook,
  recover_and_start_over, staves,
}
import ./support/samples { first_lesson_won }
import ./support/silent_choir { SilentChoir }

with test_tabs, Choir = SilentChoir {}

test "two tabs on one tune build on each other's work" {
  (first, second) = (open_tab("/"), open_tab("/"))
  first.click("Bass, beat 1: 1")
  second.click("Bass, beat 2: 2")
  first.click("Bass, beat 3: 1")
  expect staves(first)[3] == "121....." and staves(second) == staves(first)
}

test "a second tab takes up the pencil, and keeps its own Pencil on" {
  (first, second) = (open_tab("/"), open_tab("/"))
  second.click("Pencil")
  click_all(first, ["Pencil", "Bass, beat 8: 1"])
  expect pencil_heard(second) == ["Bass, beat 8: 1, in pencil"] and is_pencil_on(second)
}

test "a tune that's recovered in one tab stays so when it's played again in another" {
  (first, second) = (open_tab("/"), open_tab("/"))
  recover_and_start_over(first)
  second.click("Bass, beat 8: 1")
  for tab in [first, second] {
    expect read_tunebook(tab) == [one_recovered, "Recovered · 26 to go"]
  }
}

test "a tab that never heard of some ink doesn't save over it by writing in pencil" {
  tab = open_tab("/")
  tab.click("Bass, beat 1: 1")
  saved = (tab.stored(:unsent, "tunebook") else "").replace(`"..31`, `"3.31`)
  tab.store(:unsent, "tunebook", saved, is_heard: false)
  click_all(tab, ["Pencil", "Bass, beat 8: 1"])
  tab.reload()
  expect staves(tab)[0] == "3.....7." and pencil_heard(tab) == ["Bass, beat 8: 1, in pencil"]
}

test "Rub out the pencil doesn't save over ink that its tab never heard of" {
  tab = open_tab("/")
  click_all(tab, ["Pencil", "Bass, beat 8: 4"])
  saved = (tab.stored(:unsent, "tunebook") else "").replace(`"..3.`, `"3.3.`)
  tab.store(:unsent, "tunebook", saved, is_heard: false)
  tab.click("Rub out the pencil")
  tab.reload()
  expect staves(tab)[0] == "3.....7." and pencil_heard(tab) == []
}

test "Ink that doesn't save over ink that its tab never heard of" {
  tab = open_tab("/")
  click_all(tab, ["Pencil", "Bass, beat 8: 4"])
  saved = (tab.stored(:unsent, "tunebook") else "").replace(`"..3.`, `"3.3.`)
  tab.store(:unsent, "tunebook", saved, is_heard: false)
  tab.click("Ink that")
  tab.reload()
  expect staves(tab)[0] == "3.....7." and staves(tab)[3] == ".......1" and pencil_heard(tab) == []
}

test "Ink that inks nothing if, unheard, the latest trial has become another note's" {
  tab = open_tab("/")
  click_all(tab, ["Pencil", "Alto, beat 1: 2", "Bass, beat 8: 4"])
  saved = tab.stored(:unsent, "tunebook")
  tab.click("Undo")
  tab.store(:unsent, "tunebook", saved, is_heard: false)
  expect advice(tab)[2..] == ["You supposed 2 at Alto, beat 1. So it's 5."]
  tab.click("Ink that")
  expect advice(tab)[2..] == ["You supposed 4 at Bass, beat 8. So it's 1."]
  expect tab.stored(:unsent, "tunebook") == saved and tab.is_visible("27 to go")
}

test "a tab that never heard of a win doesn't save over it" {
  tab = open_tab("/")
  tab.store(:unsent, "tunebook", first_lesson_won, is_heard: false)
  tab.click("Bass, beat 8: 1")
  expect read_tunebook(tab) == [one_recovered, "Recovered · 26 to go"]
}
