import json
import test_tabs { BrowserTab, css, open_tab, wait }
import ./support/playing { open_nearly_done, store_ink }
import ./support/samples { morning_hollow, whole_ink }
import ./support/silent_choir { SilentChoir }
import ./tune { TuneId }
import ./tunebook { Entry, Tunebook }

with test_tabs, Choir = SilentChoir {}

fn open_square() -> BrowserTab {
  tab = open_nearly_done()
  tab.click("Bass, beat 8: 1")
  wait(1300ms)
  tab
}

fn syllables(tab: BrowserTab) -> List<Text> {
  ["treble", "alto", "tenor", "bass"].map(
    voice => tab.texts(css("[data-voice={voice}] .syllable")).first() else "-"
  )
}

test "a win opens the square, where the sides take their pitches and sing the song twice" {
  tab = open_square()
  expect syllables(tab) == ["-", "-", "la", "-"]
  wait(2s)
  expect syllables(tab) == ["la", "sol", "la", "fa"]
  wait(5900ms)
  expect syllables(tab) == ["mi", "sol", "sol", "sol"]

  tones = Choir.sing.calls[Choir.sing.calls.size - 1].args.tones
  expect tones.filter(tone => tone.voice == :bass).map(tone => "{tone.degree}").join("")
    == "111" + "12141551".repeat(2)
  expect tab.texts(css(".sung-line [data-voice=alto] text")).join("") == morning_hollow[1]
  wait(10s)
  expect syllables(tab) == ["-", "-", "-", "-"] and tab.is_visible("Sing")
}

test "the arrow keys walk up to a side, and no farther" {
  tab = open_square()
  expect tab.is_visible("You're in the middle, where the leader stands.")
  for _ in 0..9 { tab.press("right") }
  expect tab.is_visible("You're standing by the basses.")
  expect Choir.stand_at.calls.last()?.args.spot == Spot { x: 60, y: 0 }
}

test "a drag walks too, until it's let go or interrupted" {
  tab = open_square()
  tab.finger_down(css(".square"), 0.0, 0.0)
  tab.finger_move(css(".square"), -45.0, 30.0)
  expect Choir.stand_at.calls.last()?.args.spot == Spot { x: -45, y: 30 }
  expect tab.is_visible("You're standing by the trebles.")
  if each(true, false) { tab.finger_up() } else { tab.cancel_touch() }
  tab.point_at(css(".square"), 0.0, -60.0)
  expect tab.is_visible("You're standing by the trebles.")
}

test "leaving stops the singing, and the square can be entered again from its middle" {
  tab = open_square()
  tab.press("down")
  tab.press("down")
  if each(true, false) { tab.click("Close") } else { tab.press("escape") }
  expect tab.count(css(".square, .sounding")) == 0
  expect Choir.stand_at.calls.last()?.args.spot == Spot {}
  tab.click("Hear it in the square")
  expect tab.is_visible("Hush") and tab.is_visible("You're in the middle, where the leader stands.")
  tab.click("Turn the page")
  expect tab.is_visible("No. 2") and tab.count(css(".square, .sounding")) == 0
}

test "the square doesn't open over another tune" {
  tab = open_nearly_done()
  tab.click("Bass, beat 8: 1")
  tab.click("Next tune")
  wait(3s)
  expect tab.count(css(".square")) == 0
}

test "someone who plays in silence isn't sung at" {
  tab = open_nearly_done()
  tab.click("Sound as I choose")
  tab.click("Bass, beat 8: 1")
  wait(2s)
  expect tab.is_visible("Sing") and Choir.sing.calls.is_empty()
}

test "each side's benches are where its sound comes from, and the printed line rises with the tune" {
  tab = open_square()
  middle = tab.bounding_box(css(".halo"))
  benches = ["treble", "alto", "tenor", "bass"].map(
    voice => tab.bounding_boxes(css("[data-voice={voice}] .bench"))[0]
  )
  expect benches[0].x + benches[0].width < middle.x and benches[3].x > middle.x + middle.width
  expect benches[2].y + benches[2].height < middle.y and benches[1].y > middle.y + middle.height

  // The tenors' 3 on the first beat and their 6 on the fourth are both rectangles.
  heads = tab.bounding_boxes(css(".sung-line [data-voice=tenor] .rectangle"))
  expect heads[1].y < heads[0].y and heads[1].x > heads[0].x
}

test "the printed line turns over when the singers reach the next one" {
  tab = open_tab("/?tune=hymn-1")
  id = TuneId { level: :hymn, number: 1 }
  entry = Entry { id: id, ink: whole_ink(id), is_recovered: true }
  tab.store(:unsent, "tunebook", json.encode(Tunebook { entries: [entry] }))
  tab.click("Hear it in the square")
  wait(9s)
  expect tab.attribute(css(".sung-line"), "aria-label") == "Beats 1 to 8"
  wait(1s)
  expect tab.attribute(css(".sung-line"), "aria-label") == "Beats 9 to 14"
  expect tab.texts(css(".sung-line [data-voice=tenor] text")).join("") == "332171"
}

test "the last tune's square has no page to turn, and its choir can be hushed and started again" {
  tab = open_tab("/?tune=lesson-9999")
  id = TuneId { level: :lesson, number: 9999 }
  store_ink(tab, id, "{whole_ink(id)[..31]}.")
  tab.click("Bass, beat 8: 1")
  wait(1300ms)
  expect tab.texts(css(".finale button")) == ["Hush", "Close"]
  tab.click("Hush")
  expect tab.texts(css(".finale button")) == ["Sing", "Close"]
  tab.click("Sing")
  expect tab.texts(css(".finale button")) == ["Hush", "Close"]
}
