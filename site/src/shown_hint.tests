// Hints on the page, from the first nudge to writing one in. hints.tests tries finding them.
import test_tabs { BrowserTab, css, open_tab }
import ./choir { Choir }
import ./game { Game }
import ./saved_game { SavedGame }
import ./setter { set_leaf }
import ./support/playing { advice, click_all, staves, store_ink }
import ./support/reading { distance_labels }
import ./support/samples { morning_hollow }
import ./support/silent_choir { SilentChoir }
import ./tune { TuneId }

with test_tabs, Choir = SilentChoir {}

test "a hint nudges, then explains, and only then writes the pitch" {
  tab = open_tab("/")
  tab.click("Hint")
  expect advice(tab)
    == ["Hint: Alto, beat 1", "You can settle this note with the rule “No clashes”."]
  expect tab.attribute(css(".cell.hinted"), "id") == "note-1"
  expect tab.texts(css(".rules .cited strong")) == ["No clashes."]
  tab.click("Explain")
  expect advice(tab)[1] == "It's 5, because 2 clashes with the tenor's 3."
  expect staves(tab)[1] == ".6..17.."
  tab.click("Write it in")
  expect staves(tab)[1] == "56..17.." and tab.count(css(".hinted, .cited")) == 0
}

test "closing a hint leaves its note selected and open, and the next one starts unexplained" {
  tab = open_tab("/")
  click_all(tab, ["Hint", "Explain", "Close hint"])
  expect advice(tab) == ["Alto, beat 1", "An oval is 2 or 5."]
  expect tab.count(css(".hinted, .cited")) == 0
  expect tab.is_visible("27 to go") and tab.is_disabled("Undo")
  tab.click("Hint")
  expect advice(tab)[1..] == ["You can settle this note with the rule “No clashes”."]
  expect tab.is_visible("Explain")
}

test "a hint goes when the page changes under it" {
  tab = open_tab("/")
  tab.click("Hint")
  tab.click("Explain")
  tab.click("Bass, beat 8: 1")
  tab.click("Hint")
  expect tab.is_visible("Explain")
  tab.click("Next tune")
  expect tab.is_visible("Hint") and tab.count(css(".hinted")) == 0
}

test "a hint finds a wrong pitch that breaks nothing yet" {
  tab = open_tab("/")
  tab.click("Treble, beat 1: 6")
  expect tab.count(css(".broken")) == 0
  tab.click("Hint")
  expect advice(tab) == ["Hint: Treble, beat 1", "This pitch can't be part of the finished song."]
  tab.click("Rub it out")
  expect staves(tab)[0] == "......7."
}

test "hints lead all the way to the song" {
  tab = open_tab("/")
  for _ in 0..27 { click_all(tab, ["Hint", "Explain", "Write it in"]) }

  expect staves(tab) == morning_hollow
  expect advice(tab)[0] == "Morning Hollow is whole again"
}

test "a hint that supposes names its note, and neither pitch until it's explained" {
  set_time_limit(120s)
  tab = open_tab("/?tune=anthem-1")
  for _ in 0..79 { click_all(tab, ["Hint", "Explain", "Write it in"]) }

  tab.click("Hint")

  // This is the part of the card that a screen reader announces.
  expect tab.texts(css(".coach [role=status] > *")) == [
    "Hint: Treble, beat 16",
    "No one clue settles a note now. Suppose each reading of this one in turn, and see what follows.",
  ]
  expect tab.attribute(css(".cell.hinted"), "id") == "note-60"
  expect tab.count(css(".cell.cited")) == 2 and tab.count(css("#note-64.cited")) == 1
  expect tab.texts(css(".rules .cited strong")) == ["Short leaps."]
  tab.click("Explain")
  expect advice(tab)[1] == "Suppose that it's 4." and advice(tab).last() == "So it's 1."
  tab.click("Write it in")
  expect tab.texts(css("#note-60 [aria-pressed=true]")) == ["1"]
}

// Asks for a hint by its key, which also takes a screen reader to the note.
fn expect_hint_to_tell_no_pitch(tab: BrowserTab) {
  readings = tab.texts(css(".reading[aria-pressed=false]"))
  tab.press("h")
  expect tab.texts(css(".reading[aria-pressed=false]")) == readings

  // The only figures on the card are the beat's number, and the name of a mark.
  [heading, words] = advice(tab) else panic("a hint has a heading and one paragraph")
  title = heading.strip_prefix("Hint: ") else panic("“{heading}” isn't a hint's heading")
  var rest = copy words
  for label in distance_labels { rest = rest.replace("“{label}” mark", "") }
  expect not rest.bytes.any(byte => byte.is_digit())

  // The focus goes to the lower number, whichever is right.
  [lower, _] = tab.texts(css(".hinted .reading")) else panic("an open note has two readings")
  expect tab.is_focused("{title}: {lower}")
}

test "no hint's first step tells a pitch, wherever in an anthem it's asked for" {
  set_time_limit(120s)
  id = TuneId { level: :anthem, number: each(2, 3, 20, 9999) }
  tab = open_tab("/?tune={id.slug()}")
  var game = Game(set_leaf(id).puzzle)
  while find_hint(game, 0) is some(hint) {
    // Every hint that supposes is tried, and a sample of the rest.
    if hint is :refuted(_) or game.notes_left() % 10 == 0 {
      store_ink(tab, id, SavedGame.of(game).ink)
      expect_hint_to_tell_no_pitch(tab)
    }

    game.write_ink(hint.note(), hint.pitch())
  }
}
