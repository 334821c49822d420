import test_tabs { css, open_tab }
import ./setter { set_leaf }
import ./support/playing { staves }
import ./support/reading { distance_said, motion_said }
import ./support/silent_choir { SilentChoir }
import ./tune { TuneId }

with test_tabs, Choir = SilentChoir {}

test "the first lesson shows its given pitches, its marks and the rules" {
  tab = open_tab("/")
  expect tab.texts(css(".tune-heading h2")) == ["Morning Hollow"]
  expect staves(tab) == ["......7.", ".6..17..", "3.......", "........"]
  expect tab.texts(css(".motion")) == ["step", "leap"]
  expect tab.texts(css(".distance")) == ["4th", "4th", "3rd", "3rd", "5th"]
  expect tab.texts(css("#note-8 .mark")) == ["step"] and tab.texts(css("#note-22 .mark")) == ["5th"]
  expect tab.count(css(".rules li")) == 4
}

test "each reading has its shape, and stands at its own height on the staff" {
  tab = open_tab("/")
  expect Set.of(tab.texts(css(".cell .triangle"))) == Set.of(["1", "4"])
  expect Set.of(tab.texts(css(".cell .oval"))) == Set.of(["2", "5"])
  expect Set.of(tab.texts(css(".cell .rectangle"))) == Set.of(["3", "6"])
  expect tab.texts(css(".cell .diamond")) == ["7", "7"]

  // The treble's 6 is its bottom note, and lies four lines and spaces below its 3.
  expect (tab.attribute("Treble, beat 1: 6", "style") else "").contains("87.5%")
  expect (tab.attribute("Treble, beat 1: 3", "style") else "").contains("37.5%")
}

test "a clash rings both notes and lights its rule until it's mended" {
  tab = open_tab("/")
  tab.click("Bass, beat 2: 5")
  expect tab.texts(css(".cell.broken [aria-pressed=true]")) == ["6", "5"]
  expect tab.texts(css(".rules .broken strong")) == ["No clashes."]
  tab.click("Bass, beat 2: 2")
  expect tab.count(css(".broken")) == 0
}

test "a mark shows whether it's kept, once both of its notes are chosen" {
  tab = open_tab("/")
  tab.click("Treble, beat 3: 3")
  expect tab.count(css(".kept, .unkept")) == 0
  tab.click("Treble, beat 4: 1")
  expect tab.texts(css(".unkept")) == ["step"]
  tab.click("Treble, beat 4: 4")
  expect tab.texts(css(".kept")) == ["step"] and tab.count(css(".unkept")) == 0
}

test "a line joins a voice's chosen pitches" {
  tab = open_tab("/")
  tab.click("Tenor, beat 2: 4")
  line = css("[aria-label=Tenor] .thread line")
  ends = ["x1", "y1", "x2", "y2"].map(name => (tab.attribute(line, name) else "").to_float())
  expect ends == [0.5, 50.0, 1.5, 37.5]
}

test "the levels are longer, and the pages turn" {
  tab = open_tab("/")
  expect tab.is_disabled("Previous tune")
  tab.click("Next tune")
  expect tab.is_visible("No. 2") and tab.is_visible("Chestnut Chapel")
  tab.click("Hymn")
  expect tab.count(css(".cell")) == 56
  tab.click("Anthem")
  expect tab.count(css(".cell")) == 112 and tab.count(css(".line-end")) == 16
}

test "the ring shows who sings what on the selected beat, and where they clash" {
  tab = open_tab("/")
  tab.click("Tenor, beat 7: 2")
  tab.click("Bass, beat 7: 2")
  expect tab.texts(css("[data-degree='7'] .names")) == ["treble"]
  expect tab.texts(css("[data-degree='2'] .names")) == ["tenor", "bass"]
  expect tab.count(css("figure line")) == 1 and tab.count(css(".clash")) == 0
  tab.click("Treble, beat 6: 2")
  tab.click("Alto, beat 5: 1, given")
  tab.click("Tenor, beat 5: 2")
  expect tab.texts(css("[data-degree='1'] .names")) == ["alto"] and tab.count(css(".clash")) == 1
}

test "the overview of a long tune shows where the work is, and goes there" {
  tab = open_tab("/?tune=anthem-1")
  expect tab.count(css("[data-state=open]")) == tab.count(css(".cell:not(.settled)"))
  tab.click("Bass, beat 28: 4")
  tab.click("Go to beat 1")
  expect tab.bounding_box(css("#note-111")).x > tab.bounding_box(css(".leaf")).width
  expect tab.count(css(".overview button:last-child i:last-child[data-state=broken]")) == 1
  expect tab.bounding_box(css(".overview button:last-child i:last-child")).width > 10.0
  tab.click("Go to beat 28")
  expect tab.bounding_box(css(".cell.selected.broken")).overlaps(tab.bounding_box(css(".leaf")))
}

test "every mark is drawn at its note, and what it says is true of the song" {
  tab = open_tab("/?tune=hymn-1")
  puzzle = set_leaf(TuneId { level: :hymn, number: 1 }).puzzle
  expect tab.count(css(".mark")) + 2 == puzzle.sheet.marks.size

  for note, degree in puzzle.song {
    for label in tab.texts(css("#note-{note} .distance")) {
      expect label == distance_said(degree, puzzle.song[note + 1])
    }

    for label in tab.texts(css("#note-{note} .motion")) {
      expect label == motion_said(note, degree, puzzle.song[note + 4])
    }
  }
}

test "a short tune can be opened from the far end of a long one, in mid-song" {
  tab = open_tab("/?tune=anthem-1")
  tab.click("Bass, beat 28: 1")
  tab.click("Hint")
  tab.click("Lesson")
  expect tab.is_visible("27 to go") and tab.browser_messages().is_empty()
}

test "the ring counts up clockwise, as its caption says" {
  tab = open_tab("/")
  [top, right, left] = [1, 2, 7].map(
    degree => tab.bounding_box(css("[data-degree='{degree}'] .figure"))
  ) else panic("there are three")
  expect left.x < top.x < right.x and top.y < right.y
}
