// Where the score draws each reading, mark and line.
import test_tabs { BoundingBox, css, open_tab }
import ./choir { Choir }
import ./setter { set_leaf }
import ./support/reading { distance_said, motion_said, number_in, place_of }
import ./support/silent_choir { SilentChoir }
import ./tune { TuneId }

with test_tabs, Choir = SilentChoir {}

fn middle(box: BoundingBox) -> (F64, F64) { (box.x + box.width / 2.0, box.y + box.height / 2.0) }

fn is_near(a: F64, b: F64) -> Bool { (a - b).abs() < 3.0 }

// A player knows a voice's range only from how high its notes are drawn.
test "each note offers the readings of its shape, on the lines and spaces of its voice's range" {
  set_time_limit(120s)
  tab = open_tab("/?tune=hymn-1")
  tab.resize(each(360, 1400), 900)
  puzzle = set_leaf(TuneId { level: :hymn, number: 1 }).puzzle
  for note, sung in puzzle.song {
    cell = tab.bounding_box(css("#note-{note}"))
    offered = tab.texts(css("#note-{note} .reading")).map(number_in)
    is_given =
      sung == 7 or puzzle.sheet.marks.any(mark => mark.first == note and mark.demand is :printed(_))
    low = (sung - 1) % 3 + 1
    expect offered == if is_given { [sung] } else { [low, low + 3] }
    for at, head in tab.bounding_boxes(css("#note-{note} .head")) {
      // A staff is eight places high, and a voice's bottom note is in its first space.
      rise = F64(place_of(note, offered[at]) + 1) * cell.height / 8.0
      expect is_near(middle(head).1, cell.y + cell.height - rise)
    }
  }
}

test "each mark lies halfway between the two notes that it's about" {
  set_time_limit(120s)
  tab = open_tab("/?tune=hymn-1")
  tab.resize(each(360, 1400), 900)
  expect tab.texts(css(".staff .margin")) == ["Treble", "Alto", "Tenor", "Bass"]
  for mark in set_leaf(TuneId { level: :hymn, number: 1 }).puzzle.sheet.marks {
    if mark.demand is :printed(_) { continue }
    kind = if mark.demand is :motion(_) { "motion" } else { "distance" }
    (x, y) = middle(tab.bounding_box(css("#note-{mark.first} .{kind}")))
    first = middle(tab.bounding_box(css("#note-{mark.first}")))
    second = middle(tab.bounding_box(css("#note-{mark.second}")))
    expect is_near(x, (first.0 + second.0) / 2.0) and is_near(y, (first.1 + second.1) / 2.0)

    // The beats run to the right, and the voices downward.
    expect if kind == "motion" { first.0 < x } else { first.1 < y }
  }
}

test "the score can't be scrolled up or down, and a long one scrolls sideways to its end" {
  set_time_limit(120s)
  tab = open_tab("/?tune=" + each("lesson-1", "hymn-7", "anthem-1"))
  for (width, height) in [(1280, 720), (1366, 768), (1920, 1080)] {
    tab.resize(width, height)
    tab.scroll_by(css(".scroller"), 0.0, 50.0)
    expect tab.bounding_box(css(".score")).y == tab.bounding_box(css(".scroller")).y
    tab.scroll_by(css(".scroller"), 2000.0, 0.0)
    frame = tab.bounding_box(css(".scroller"))
    last = tab.bounding_box(css(".staff:last-child .cell:last-child"))
    expect frame.x < last.x and last.x + last.width <= frame.x + frame.width
  }
}

test "each reading has its shape, and stands at its own height on the staff" {
  tab = open_tab("/")
  expect Set.of(tab.texts(css(".cell .triangle"))) == Set.of(["1", "4"])
  expect Set.of(tab.texts(css(".cell .oval"))) == Set.of(["2", "5"])
  expect Set.of(tab.texts(css(".cell .rectangle"))) == Set.of(["3", "6"])
  expect tab.texts(css(".cell .diamond")) == ["7", "7"]

  // The treble's 6 is its bottom note, and lies four lines and spaces below its 3.
  expect (tab.attribute("Treble, beat 1: 6", "style") else "").contains("87.5%")
  expect (tab.attribute("Treble, beat 1: 3", "style") else "").contains("37.5%")
}

test "every mark is drawn at its note, and what it says is true of the song" {
  tab = open_tab("/?tune=hymn-1")
  puzzle = set_leaf(TuneId { level: :hymn, number: 1 }).puzzle
  expect tab.count(css(".mark")) + 2 == puzzle.sheet.marks.size

  for note, degree in puzzle.song {
    for label in tab.texts(css("#note-{note} .distance")) {
      expect label == distance_said(degree, puzzle.song[note + 1])
    }

    for label in tab.texts(css("#note-{note} .motion")) {
      expect label == motion_said(note, degree, puzzle.song[note + 4])
    }
  }
}

test "a mark shows whether it's kept, once both of its notes have a pitch" {
  tab = open_tab("/")
  tab.click("Treble, beat 3: 3")
  expect tab.count(css(".kept, .unkept")) == 0
  tab.click("Treble, beat 4: 1")
  expect tab.texts(css(".unkept")) == ["step"]
  tab.click("Treble, beat 4: 4")
  expect tab.texts(css(".kept")) == ["step"] and tab.count(css(".unkept")) == 0
}

test "a clash rings both notes and lights its rule until it's mended" {
  tab = open_tab("/")
  tab.click("Bass, beat 2: 5")
  expect tab.texts(css(".cell.broken [aria-pressed=true]")) == ["6", "5"]
  expect tab.texts(css(".rules .broken strong")) == ["No clashes."]
  tab.click("Bass, beat 2: 2")
  expect tab.count(css(".broken")) == 0
}

test "a line joins a voice's pitches" {
  tab = open_tab("/")
  tab.click("Tenor, beat 2: 4")
  line = css("[aria-label=Tenor] .thread line")
  ends = ["x1", "y1", "x2", "y2"].map(name => (tab.attribute(line, name) else "").to_float())
  expect ends == [0.5, 50.0, 1.5, 37.5]
}
