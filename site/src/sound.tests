// What the choir is asked to sing. test/sound.mjs listens to the real one.
import test_tabs { css, open_tab, wait }
import ./choir { Choir }
import ./support/silent_choir { SilentChoir }

with test_tabs, Choir = SilentChoir {}

fn last_sung() -> List<Text> {
  call = Choir.sing.calls.last() else return []
  call.args.tones.map(tone => "{tone.voice.name} {tone.degree} at {tone.hertz.to_fixed(0)}")
}

test "a press sings its chord as far as it's known, even if it's wrong" {
  tab = open_tab("/")
  expect Choir.sing.calls.is_empty()
  tab.click("Bass, beat 2: 5")
  expect last_sung() == ["alto 6 at 349", "bass 5 at 156"]
}

test "a tune is sung in the key that its heading names" {
  (number, key, hertz) = each((2, "F", 87), (4, "G", 98), (1, "A♭", 104), (6, "A", 110))
  tab = open_tab("/?tune=lesson-{number}")
  tab.click("Bass, beat 8: 1")
  expect tab.is_visible("8 beats in {key} major") and last_sung().last() == "bass 1 at {hertz}"
}

test "any beat that has a pitch can be heard" {
  tab = open_tab("/")
  expect tab.is_disabled("Hear beat 3")
  tab.click("Hear beat 1")
  expect last_sung() == ["tenor 3 at 262"] and tab.count(css(".cell.sounding")) == 4
  wait(2s)
  expect tab.count(css(".sounding")) == 0
}

test "with the echo off, only the buttons for hearing make a sound" {
  tab = open_tab("/")
  tab.click("Sound as I choose")
  tab.click("Bass, beat 2: 2")
  expect Choir.sing.calls.is_empty()
  tab.click("Hear beat 2")
  expect last_sung().size == 2
}

test "the tune so far is sung without its open notes, and the page keeps time" {
  tab = open_tab("/")
  tab.click("Sing it so far")
  expect last_sung()
    == ["tenor 3 at 262", "alto 6 at 349", "alto 1 at 415", "alto 7 at 392", "treble 7 at 392"]
  wait(1500ms)
  expect tab.texts(css(".beats .sounding")) == ["3"]
  wait(5s)
  expect tab.count(css(".sounding")) == 0 and tab.is_visible("Sing it so far")
}

test "stopping, or turning the page, silences the choir" {
  tab = open_tab("/")
  tab.click("Sing it so far")
  wait(1s)
  hushes = Choir.hush.calls.size
  tab.click(each("Stop", "Next tune"))
  expect Choir.hush.calls.size == hushes + 1
  wait(1s)
  expect tab.count(css(".sounding")) == 0 and tab.is_visible("Sing it so far")
}
