// Writing on the page in ink and in pencil, with a pointer or a finger.
import test_tabs { css, open_tab, wait }
import ./choir { Choir }
import ./support/playing {
  agree_to_start_over, click_all, is_pencil_on, open_phone, pencil_heard, read_tunebook, staves,
  write_in,
}
import ./support/samples { morning_hollow }
import ./support/silent_choir { SilentChoir }

with test_tabs, Choir = SilentChoir {}

test "a press inks a pitch, a press on the other changes it, and one more rubs it out" {
  tab = open_tab("/")
  tab.click("Bass, beat 2: 5")
  expect staves(tab)[3] == ".5......"
  tab.click("Bass, beat 2: 2")
  expect staves(tab)[3] == ".2......"
  tab.click("Bass, beat 2: 2")
  expect staves(tab)[3] == "........"
}

test "coming back to look at a note doesn't erase it, and a given pitch stays" {
  tab = open_tab("/")
  tab.click("Bass, beat 2: 2")
  tab.double_click("Tenor, beat 1: 3, given")
  tab.click("Bass, beat 2: 2")
  expect staves(tab)[2..] == ["3.......", ".2......"]
}

test "the right pitches win" {
  tab = open_tab("/")
  expect tab.count(css(".score.won")) == 0
  write_in(tab, morning_hollow)
  expect staves(tab) == morning_hollow and tab.count(css(".score.won")) == 1
}

test "a finger on the empty part of a settled note doesn't change its pitch" {
  tab = open_phone((390, 800), "/")
  tab.tap("Treble, beat 2: 2")
  tab.tap("Alto, beat 3: 1")

  // This is where the 5 was, before it faded away.
  tab.finger_down(css("#note-4"), 28.0, 12.0)
  tab.finger_up()
  expect staves(tab)[0] == ".2....7." and tab.attribute(css(".selected"), "id") == "note-4"
}

// A laptop may have a touch screen and still report a mouse, so both are tried.
test "wherever a finger first lands on a settled note, it only selects it" {
  set_time_limit(120s)
  tab = open_phone((390, 1000), "/", reports_touch: each(true, false))
  write_in(tab, ["..6.....", "..1.....", "..2.....", "..4....."])
  shown = tab.texts(css(".cell [aria-pressed=true]"))
  for note in 8..12 {
    for depth in 4..88 by 16 {
      tab.tap("Tenor, beat 1: 3, given")
      tab.finger_down(css("#note-{note}"), 28.0, F64(depth))
      tab.finger_up()
      expect tab.texts(css(".cell [aria-pressed=true]")) == shown
      expect tab.attribute(css(".selected"), "id") == "note-{note}"
    }
  }

  // Its other reading shows now, and can be written.
  tab.tap("Bass, beat 3: 1")
  expect staves(tab)[3] == "..1....."
}

test "the button or P turns Pencil on and off at every level, which isn't a step" {
  tab = open_tab("/?tune=" + each("lesson-1", "hymn-1", "anthem-1"))
  expect not is_pencil_on(tab)
  tab.click("Pencil")
  expect is_pencil_on(tab)
  tab.press("p")
  expect not is_pencil_on(tab) and tab.is_disabled("Undo") and tab.is_disabled("Start over")
}

test "with Pencil on, presses and keys write and rub out in pencil, each as one step" {
  tab = open_tab("/")
  click_all(tab, ["Pencil", "Bass, beat 8: 1"])
  expect pencil_heard(tab) == ["Bass, beat 8: 1, in pencil"] and tab.is_visible("27 to go")
  tab.click("Bass, beat 8: 1, in pencil")
  expect staves(tab)[3] == "........"
  for key in ["1", "1", "2"] { tab.press(key) }
  expect pencil_heard(tab) == ["Bass, beat 8: 1, in pencil"]
  tab.press(each("backspace", "delete"))
  for shown in ["........", ".......1", "........", ".......1"] {
    expect staves(tab)[3] == shown and tab.is_visible("27 to go")
    tab.click("Undo")
  }

  expect tab.is_disabled("Undo")
}

test "with Pencil off, either reading of a penciled note is inked, and Backspace rubs it out" {
  tab = open_tab("/")
  click_all(tab, ["Pencil", "Bass, beat 8: 1", "Pencil"])
  tab.press("2")
  expect pencil_heard(tab) == ["Bass, beat 8: 1, in pencil"]
  (target, bass) = each(("Bass, beat 8: 1, in pencil", ".......1"), ("Bass, beat 8: 4", ".......4"))
  tab.click(target)
  expect staves(tab)[3] == bass and pencil_heard(tab) == [] and tab.is_visible("26 to go")
  tab.click("Undo")
  expect pencil_heard(tab) == ["Bass, beat 8: 1, in pencil"]
  tab.press("backspace")
  expect staves(tab)[3] == "........"
}

test "marks, red notes, complaints, the wheel, the strip and the singing all take in pencil" {
  tab = open_tab("/")
  tab.resize(800, 900)
  click_all(tab, ["Pencil", "Treble, beat 3: 3"])
  expect tab.count(css("i.penciled[data-state=penciled]")) == 1
    and not tab.is_disabled("Hear beat 3")
  tab.click("Treble, beat 4: 1")
  expect tab.texts(css(".unkept")) == ["step"] and tab.count(css(".cell.broken.penciled")) == 2
  expect tab.is_visible("Treble, beat 4: 1 isn't a step from the 3 on beat 3.")
  expect tab.count(css("i.penciled[data-state=broken]")) == 2
  expect tab.count(css(".thread line")) == 2 and tab.count(css(".thread line.penciled")) == 1
  expect tab.texts(css("[data-degree='1'] .names")) == ["treble"]
  expect Choir.sing.calls.map(call => call.args.tones.map(tone => Int(tone.degree))) == [[3], [1]]
}

test "a finger that comes back to pencil never writes the reading that's hidden" {
  tab = open_phone((390, 1000), "/")
  for target in [
    "Pencil",
    "Alto, beat 1: 5",
    "Tenor, beat 1: 3, given",
    "Alto, beat 1: 5, in pencil",
  ] {
    tab.tap(target)
  }

  if each(true, false) { tab.tap("Pencil") }
  for target in ["Tenor, beat 1: 3, given", "Alto, beat 1: 2"] { tab.tap(target) }
  expect pencil_heard(tab) == ["Alto, beat 1: 5, in pencil"]
  expect tab.attribute(css(".selected"), "id") == "note-1"

  // The pitch that's showing is rubbed out with Pencil on, and inked with it off.
  tab.tap("Alto, beat 1: 5, in pencil")
  expect pencil_heard(tab) == []
  expect staves(tab)[1] == if is_pencil_on(tab) { ".6..17.." } else { "56..17.." }
}

test "what follows is worked out afresh from the ink and the earlier pencil" {
  tab = open_tab("/")
  click_all(tab, ["Pencil", "Bass, beat 8: 1", "Tenor, beat 8: 1"])
  expect pencil_heard(tab) == ["Tenor, beat 8: 1, in pencil", "Bass, beat 8: 1, in pencil"]
  expect tab.count(css(".query")) == 0
  tab.double_click("Bass, beat 8: 1, in pencil")
  expect pencil_heard(tab) == ["Tenor, beat 8: 1, in pencil, supposed"]
  expect tab.texts(css("#note-30 [aria-pressed=true] .query")) == ["?"]
  expect tab.count(css(".query")) == 1

  // Later pencil doesn't count, but later ink does.
  tab.click("Bass, beat 8: 1")
  expect pencil_heard(tab)
    == ["Tenor, beat 8: 1, in pencil, supposed", "Bass, beat 8: 1, in pencil"]
  click_all(tab, ["Undo", "Pencil", "Bass, beat 8: 1"])
  expect pencil_heard(tab) == ["Tenor, beat 8: 1, in pencil"] and tab.count(css(".query")) == 0
  expect tab.is_visible("26 to go")
}

test "a whole song in pencil is sung, but wins only once it's inked" {
  set_time_limit(120s)
  tab = open_tab("/")
  tab.click("Pencil")
  write_in(tab, morning_hollow)
  tab.click("Sing it so far")
  expect Choir.sing.calls.last()?.args.tones.size == 32
  wait(3s)
  expect tab.count(css(".broken, .won, dialog")) == 0
  expect read_tunebook(tab) == ["You've recovered 0 tunes.", "27 to go"]
  tab.click("Ink the pencil")
  wait(2s)
  expect tab.is_visible("You've recovered Lesson No. 1")
  tab.click("Close")
  expect read_tunebook(tab) == ["You've recovered 1 tune.", "Recovered"]
}

test "Ink the pencil inks a wrong pitch too, as one step, and is there only with pencil" {
  tab = open_tab("/")
  click_all(tab, ["Pencil", "Tenor, beat 8: 1", "Bass, beat 8: 4"])
  heard = pencil_heard(tab)
  tab.click("Ink the pencil")
  expect staves(tab)[2..] == ["3......1", ".......4"] and tab.is_visible("25 to go")
  expect not tab.is_visible("Ink the pencil") and not tab.is_visible("Rub out the pencil")
  tab.click("Undo")
  expect pencil_heard(tab) == heard and tab.is_visible("27 to go")
}

test "Rub out the pencil asks nothing and spares the ink, and Start over asks and takes both" {
  tab = open_tab("/")
  click_all(tab, ["Bass, beat 8: 1", "Pencil", "Treble, beat 1: 3", "Treble, beat 2: 2"])
  (blank, shown, heard) = (staves(open_tab("/", browser: "new")), staves(tab), pencil_heard(tab))
  expect heard.size == 2
  tab.click("Rub out the pencil")
  expect staves(tab) == blank[..3] + [".......1"] and tab.count(css("dialog")) == 0
  tab.click("Undo")
  expect staves(tab) == shown and pencil_heard(tab) == heard
  agree_to_start_over(tab)
  expect staves(tab) == blank
  tab.click("Undo")
  expect staves(tab) == shown and pencil_heard(tab) == heard and tab.is_visible("26 to go")
}
