// How the page is laid out on a phone. What a finger's touch writes is in writing.tests.
import json
import test_tabs { BoundingBox, BrowserTab, becomes_true, css, open_tab, wait }
import ./choir { Choir }
import ./support/playing { click_all, open_phone, store_nearly_done, store_standstill }
import ./support/silent_choir { SilentChoir }
import ./tune { TuneId }
import ./tunebook { Entry, Tunebook }

with test_tabs, Choir = SilentChoir {}

const small_phones: List<(Int, Int)> = [
  (320, 568), (360, 640), (375, 667), (640, 360), (667, 375), (844, 340),
]

// Gives the tab, and its screen.
fn open_small_phone(at: Size, address: Str) -> (BrowserTab, BoundingBox) {
  (width, height) = small_phones[at]
  screen = BoundingBox { x: 0.0, y: 0.0, width: F64(width), height: F64(height) }
  (open_phone((width, height), address), screen)
}

// Half a pixel is allowed for rounding.
fn is_within(inner: BoundingBox, outer: BoundingBox) -> Bool {
  outer.x - 0.5 <= inner.x
    and outer.y - 0.5 <= inner.y
    and inner.x + inner.width <= outer.x + outer.width + 0.5
    and inner.y + inner.height <= outer.y + outer.height + 0.5
}

fn expect_card_in_sight(tab: BrowserTab, screen: BoundingBox, sentence: Str, left: Str) {
  card = tab.bounding_box(css(".coach"))
  expect is_within(card, screen) and card.height <= screen.height * 0.45 + 0.5
  expect tab.texts(css(".conclusion, .left")) == [sentence, left]
  expect is_within(tab.bounding_box(css(".conclusion")), tab.bounding_box(css(".advice")))
  expect tab.texts(css(".coach button"))
    == ["Ink that", "Ink the pencil", "Rub out the pencil", "Hint"]
  for box in tab.bounding_boxes(css(".advice, .coach button, .left")) {
    expect is_within(box, card)
  }
}

test "the page fits a small phone's width" {
  set_time_limit(120s)
  (tab, screen) = open_small_phone(each(0..6), "/")
  click_all(tab, ["Pencil", "Bass, beat 8: 4"])
  last = tab.bounding_box("Start over")
  expect 0.0 <= last.x and last.x + last.width <= screen.width
  expect not tab.overflows_horizontally(css("html"))
}

test "a small phone shows the card's conclusion, and all of its buttons" {
  set_time_limit(120s)
  (tab, screen) = open_small_phone(each(0..6), "/")
  click_all(tab, ["Pencil", "Bass, beat 8: 4"])
  expect_card_in_sight(tab, screen, "You supposed 4 at Bass, beat 8. So it's 1.", "27 to go")
}

test "a small phone shows the conclusion of a second trial in an anthem" {
  set_time_limit(120s)
  (tab, screen) = open_small_phone(each(0..6), "/?tune=anthem-1")
  store_standstill(tab)
  click_all(tab, [
    "Pencil", "Tenor, beat 22: 5", "Bass, beat 22: 5", "Treble, beat 16: 4", "Treble, beat 17: 3",
  ])
  expect_card_in_sight(tab, screen, "You supposed 4 at Treble, beat 16. So it's 1.", "25 to go")
}

test "on a small phone the square opens with its drawing and its buttons in sight" {
  set_time_limit(120s)
  (tab, screen) = open_small_phone(each(0..6), "/")
  store_nearly_done(tab)
  tab.tap("Bass, beat 8: 1")
  wait(1300ms)
  frame = tab.bounding_box(css(".finale"))
  expect is_within(frame, screen)
  expect tab.texts(css(".finale .name, .finale button"))
    == ["Treble", "Alto", "Tenor", "Bass", "Hush", "Turn the page", "Close"]
  for box in tab.bounding_boxes(css(".square, .finale .name, .finale button")) {
    expect is_within(box, frame)
  }

  tab.finger_down(css(".square"), 0.0, 0.0)
  tab.finger_move(css(".square"), 0.0, 50.0)
  tab.finger_up()
  expect tab.is_visible("You're standing by the altos.")
  tab.tap("Close")
  expect tab.count(css("dialog")) == 0
}

test "the singing leaves the page at the bass, and the score follows it sideways" {
  set_time_limit(120s)
  tab = open_phone(each((390, 664), (844, 390)), "/?tune=anthem-1")
  store_standstill(tab)
  tab.click("Sing it so far")
  top = tab.bounding_box(css(".scroller")).y
  tab.scroll_by(css(".tune-heading"), 0.0, 400.0)
  frame = tab.bounding_box(css(".scroller"))
  expect frame.y == top - 400.0
  for beat in 2..=28 {
    expect becomes_true(3s, () => tab.texts(css(".beats .sounding")) == ["{beat}"])
    expect tab.bounding_box(css(".scroller")) == frame
    names = tab.bounding_box(css(".beats .margin"))
    sung = tab.bounding_box(css(".beats .sounding"))
    expect names.x + names.width <= sung.x and sung.x + sung.width <= frame.x + frame.width
  }
}

test "on a phone nothing spills sideways, and a hinted note is clear of its hint" {
  tab = open_tab("/?tune=" + each("lesson-1", "anthem-1"))
  tab.resize(360, 640)
  tab.click("Go to beat 8")
  tab.click("Hint")
  expect not tab.overflows_horizontally(css("html"))
  hinted = tab.bounding_box(css(".hinted"))
  expect hinted.x + hinted.width <= 360.0
    and hinted.y + hinted.height <= tab.bounding_box(css(".coach")).y
}

test "on a phone the pencil's buttons fit, leave the score where it was, and clear a hinted note" {
  set_time_limit(120s)
  tab = open_tab("/?tune=" + each("lesson-1", "anthem-1"))
  width = each(320, 360)
  tab.resize(width, 640)
  place = tab.bounding_box(css(".scroller"))
  click_all(tab, ["Pencil", "Treble, beat 1: " + tab.texts(css("#note-0 .head"))[0]])
  expect tab.bounding_box(css(".scroller")) == place and not tab.overflows_horizontally(css("html"))
  expect tab.is_visible("Rub out the pencil")
  for box in tab.bounding_boxes(css(".toolbar button, .coach button")) {
    expect 0.0 <= box.x and box.x + box.width <= F64(width) and box.y + box.height <= 640.0
  }

  for _ in 0..6 {
    click_all(tab, ["Hint", "Explain"])
    hinted = tab.bounding_box(css(".hinted"))
    expect hinted.y + hinted.height <= tab.bounding_box(css(".coach")).y
    tab.click("Write it in")
  }
}

test "Ink that comes before the pencil's buttons, to the eye and to Tab" {
  set_time_limit(120s)
  tab = open_tab("/")
  (width, height) = each((320, 640), (640, 360), (1280, 720))
  tab.resize(width, height)
  click_all(tab, ["Pencil", "Alto, beat 1: 2"])
  first = tab.bounding_box("Ink that")
  expect tab.bounding_box(css(".advice")).y < first.y
  tab.focus(css(".coach"))
  for label in ["Ink that", "Ink the pencil", "Rub out the pencil", "Hint"] {
    tab.press("tab")
    expect tab.is_focused(label)
    box = tab.bounding_box(label)
    is_below = first.y + first.height <= box.y
    is_beside = first.x + first.width <= box.x and first.y < box.y + box.height
    expect label == "Ink that" or is_below or is_beside
    expect box.x + box.width <= F64(width) and box.y + box.height <= F64(height)
  }
}

test "on a phone, the longest badge leaves room for its tune's name and number" {
  tab = open_tab("/")
  tab.resize(320, 640)
  id = TuneId { level: :anthem, number: 9999 }
  entry = Entry { id: id, ink: "1".repeat(112), is_recovered: true, is_replay: true }
  tab.store(:unsent, "tunebook", json.encode(Tunebook { entries: [entry] }))
  tab.click("Tunebook")
  expect tab.texts(css(".badge")) == ["Recovered · Has a mistake"]
  expect not tab.overflows_horizontally(css("dialog, dialog *"))
}
