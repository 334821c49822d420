import random
import test_tabs { css, open_tab }
import ./choir { Choir }
import ./support/playing {
  advice, agree_to_start_over, click_all, is_pencil_on, open_nearly_done, staves,
}
import ./support/silent_choir { SilentChoir }

with test_tabs, Choir = SilentChoir {}

test "the arrows move between notes, and stop at the edges" {
  tab = open_tab("/")
  tab.focus("Treble, beat 1: 3")
  for key in ["up", "left", "right", "down"] { tab.press(key) }
  expect tab.is_focused("Alto, beat 2: 6, given")
  for _ in 0..9 {
    tab.press("down")
    tab.press("right")
  }

  expect tab.is_focused("Bass, beat 8: 1") and tab.attribute(css(".selected"), "id") == "note-31"
}

test "a digit writes a pitch only if it matches the shape" {
  tab = open_tab("/")
  tab.press("3")
  expect staves(tab)[0] == "......7."
  tab.press_in("Treble, beat 1: 6", "3")
  expect staves(tab)[0] == "3.....7."
  tab.click("Bass, beat 1: 4")
  for key in ["2", "7", "0", "9", "alt+1"] { tab.press(key) }
  expect staves(tab)[3] == "4......."
  tab.press("1")
  expect staves(tab)[3] == "1......."
  tab.press(each("backspace", "delete"))
  expect staves(tab)[3] == "........"
  tab.press("ctrl+z")
  expect staves(tab)[3] == "1......."
}

test "letters give hints and sing" {
  tab = open_tab("/")
  for _ in 0..3 { tab.press("h") }
  expect staves(tab)[1] == "56..17.." and tab.is_focused("Alto, beat 1: 5")
  tab.press("s")
  expect tab.is_visible("Stop")
  tab.press("c")
  expect tab.is_visible("Sing it so far") and tab.texts(css(".beats .sounding")) == ["1"]
}

test "holding H asks for one hint, and doesn't give the song away" {
  tab = open_tab("/")
  tab.key_down("h")
  for _ in 0..30 { tab.key_repeat("h") }
  expect tab.texts(css(".left")) == ["27 to go"] and tab.is_visible("Explain")
}

test "a held key acts just once, unless it moves, undoes or redoes" {
  set_time_limit(120s)
  tab = open_tab("/")
  shortcuts = commands.filter(command => command.id is not :undo | :redo)
  var repeated = Set<Text>()
  for key in shortcuts.map(command => "{command.keys}") + ["1", "4", "delete", "enter", "space"] {
    for place in ["Bass, beat 1: 1", css(".coach .primary")] {
      tab.click("Bass, beat 1: 4")
      tab.focus(place)
      tab.key_down(key)
      (screen, sung) = (tab.screen(), Choir.sing.calls.size)
      tab.key_repeat(key)
      if tab.screen() != screen or Choir.sing.calls.size != sung { _ = repeated.add(key) }
      tab.key_up(key)
    }
  }

  expect repeated == Set<Text>()
}

test "a held arrow goes on moving, and a held undo goes on undoing" {
  tab = open_tab("/")
  click_all(tab, ["Bass, beat 1: 1", "Bass, beat 2: 2", "Bass, beat 3: 1"])
  tab.key_down("right")
  tab.key_repeat("right")
  tab.key_up("right")
  expect tab.is_focused("Bass, beat 5: 1")
  tab.key_down("ctrl")
  tab.key_down("z")
  tab.key_repeat("z")
  expect staves(tab)[3] == "1......."
}

test "after a click on a beat's number, with no note selected, the keys change and play nothing" {
  set_time_limit(120s)
  tab = open_tab("/?tune=anthem-1")
  tab.resize(1400, 900)
  tab.click("Treble, beat 1: 3")
  tab.reload()
  tab.click("Hear beat 27")
  (shown, sung) = (staves(tab), Choir.sing.calls.size)
  for key in ["backspace", "delete", "6", "c", "p", "6", "3"] {
    tab.press(key)
    expect tab.texts(css("#note-0 [aria-pressed=true]")) == ["3"]
    expect tab.count(css(".selected, .penciled")) == 0 and advice(tab)[0] == "Which note is it?"
    expect tab.is_visible("103 to go") and tab.is_disabled("Undo")
  }

  expect staves(tab) == shown and Choir.sing.calls.size == sung and is_pencil_on(tab)
}

test "the keys act on the note that has the focus, though another is selected" {
  tab = open_tab("/")
  tab.click("Treble, beat 1: 3")
  tab.focus("Bass, beat 8: 1")
  tab.press("backspace")
  expect staves(tab) == ["3.....7.", ".6..17..", "3.......", "........"]
  tab.press("1")
  expect staves(tab) == ["3.....7.", ".6..17..", "3.......", ".......1"]
  expect tab.is_visible("25 to go")
}

test "a beat's number leaves the selected note to the keys" {
  tab = open_tab("/")
  click_all(tab, ["Treble, beat 1: 3", "Bass, beat 8: 1", "Treble, beat 1: 3"])
  expect staves(tab)[0] == "3.....7." and tab.attribute(css(".selected"), "id") == "note-0"
  tab.click("Hear beat 7")
  tab.press("backspace")
  expect staves(tab)[0] == "......7." and tab.is_visible("26 to go")
}

test "someone who tabs to the score's first note can write there" {
  tab = open_tab("/")
  tab.focus("Next tune")
  for _ in 0..2 { tab.press("tab") }
  expect tab.is_focused("Treble, beat 1: 3")
  tab.press("3")
  expect staves(tab)[0] == "3.....7." and tab.is_visible("26 to go")
}

test "H leads to no note when there's no hint to give" {
  tab = open_nearly_done()
  tab.click("Bass, beat 8: 1")
  tab.reload()
  tab.press("h")
  agree_to_start_over(tab)
  tab.press("3")
  expect tab.is_visible("27 to go") and tab.count(css(".selected")) == 0
}

// Some open notes of the first lesson, with the lower of their two readings.
const open_notes: List<(Int, Int)> = [(0, 3), (1, 2), (6, 1), (31, 1)]

// What takes the focus and isn't a note, both inside the score and out.
const other_controls: List<Text> = ["#beat-0", "#beat-6", ".scroller", ".sing", ".coach"]

const note_keys: List<Text> = ["backspace", "delete", "c", "1", "2", "3", "4", "5", "6"]
const other_keys: List<Text> = ["p", "x", "shift", "escape", "alt+3"]

// The player's own idea of where they are is kept apart from the page's, so that a note which the
// page has selected by itself doesn't count.
test "wherever the focus wanders, a key acts on the note that has it, or else on the selected one" {
  set_time_limit(240s)
  var rng = random.new(each(0..12))
  tab = open_tab("/")
  tab.click("Sound as I choose")
  var focused: (Int, Int)? = none
  var selected: (Int, Int)? = none
  var pitches = Map.of(open_notes, ((note, _)) => (note, List<Text>()))
  var penciled = Set<Int>()
  for _ in 0..40 {
    (note, low) = open_notes[rng.below(open_notes.size)]
    match rng.below(12) {
      0 => {
        tab.reload()
        (focused, selected) = (none, none)
      }

      // A screen reader may click without moving the focus.
      1 => {
        tab.fire_event(css("#note-{note}"), "click")
        selected = (note, low)
      }
      2..=4 => {
        tab.focus(css("#reading-{note}-{low + 3 * rng.below(2)}"))
        focused = (note, low)
      }
      5..=8 => {
        tab.focus(css(other_controls[rng.below(other_controls.size)]))
        focused = none
      }
      else => {}
    }

    keys = if rng.chance(0.75) { note_keys } else { other_keys }
    key = keys[rng.below(keys.size)]
    sung = Choir.sing.calls.size
    tab.press(key)
    aim = if focused is none { selected } else { focused }
    if aim is some((at, lower)) and key != "c" and note_keys.has(key) {
      selected = aim
      is_erased = key is "backspace" | "delete"
      is_writable = not is_pencil_on(tab) or pitches.get(at) == some([]) or penciled.has(at)
      if is_writable and (is_erased or key == "{lower}" or key == "{lower + 3}") {
        pitches[at] = if is_erased { [] } else { [key] }
        _ = if is_pencil_on(tab) { penciled.add(at) } else { penciled.swap_remove(at) }
      }
    }

    for at, pitch in pitches {
      expect tab.texts(css("#note-{at} [aria-pressed=true] .head")) == pitch
    }

    expect tab.count(css(".settled:not(.given)"))
      == pitches.count((_, pitch) => not pitch.is_empty())
    expect tab.count(css(".selected")) == if selected is none { 0 } else { 1 }
    if selected is some((at, _)) { expect tab.attribute(css(".selected"), "id") == "note-{at}" }
    if key == "c" and aim is some((at, _)) {
      expect tab.texts(css(".beats .sounding")) == ["{at / 4 + 1}"]
    } else {
      expect Choir.sing.calls.size == sung
    }
  }
}

test "Enter selects an inked note before it rubs it out, and an arrow starts from the selection" {
  tab = open_tab("/")
  tab.click("Treble, beat 1: 3")
  tab.reload()
  tab.press_in("Treble, beat 1: 3", "enter")
  expect tab.attribute(css(".selected"), "id") == "note-0" and tab.is_visible("26 to go")
  tab.press("enter")
  expect staves(tab)[0] == "......7." and tab.is_visible("27 to go")
  tab.press_in("Bass, beat 8: 1", "right")
  expect tab.attribute(css(".selected"), "id") == "note-4" and tab.is_focused("Treble, beat 2: 2")
}

test "an arrow goes to a penciled pitch, but H still goes to the lower number" {
  tab = open_tab("/")
  click_all(tab, ["Pencil", "Alto, beat 1: 5"])
  for key in ["up", "down"] { tab.press(key) }
  expect tab.is_focused("Alto, beat 1: 5, in pencil")
  tab.press("h")
  expect tab.is_focused("Alto, beat 1: 2")
}
