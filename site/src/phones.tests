// What's in sight on a small phone.
import test_tabs { BoundingBox, BrowserTab, becomes_true, css, wait }
import ./choir { Choir }
import ./support/playing { click_all, open_phone, store_nearly_done, store_standstill }
import ./support/silent_choir { SilentChoir }

with test_tabs, Choir = SilentChoir {}

const small_phones: List<(Int, Int)> = [
  (320, 568), (360, 640), (375, 667), (640, 360), (667, 375), (844, 340),
]

// Gives the tab, and its screen.
fn open_small_phone(at: Size, address: Str) -> (BrowserTab, BoundingBox) {
  (width, height) = small_phones[at]
  screen = BoundingBox { x: 0.0, y: 0.0, width: F64(width), height: F64(height) }
  (open_phone((width, height), address), screen)
}

// Half a pixel is allowed for rounding.
fn is_within(inner: BoundingBox, outer: BoundingBox) -> Bool {
  outer.x - 0.5 <= inner.x
    and outer.y - 0.5 <= inner.y
    and inner.x + inner.width <= outer.x + outer.width + 0.5
    and inner.y + inner.height <= outer.y + outer.height + 0.5
}

fn expect_card_in_sight(tab: BrowserTab, screen: BoundingBox, sentence: Str, left: Str) {
  card = tab.bounding_box(css(".coach"))
  expect is_within(card, screen) and card.height <= screen.height * 0.45 + 0.5
  expect tab.texts(css(".conclusion, .left")) == [sentence, left]
  expect is_within(tab.bounding_box(css(".conclusion")), tab.bounding_box(css(".advice")))
  expect tab.texts(css(".coach button"))
    == ["Ink that", "Ink the pencil", "Rub out the pencil", "Hint"]
  for box in tab.bounding_boxes(css(".advice, .coach button, .left")) {
    expect is_within(box, card)
  }
}

test "the page fits a small phone's width" {
  set_time_limit(120s)
  (tab, screen) = open_small_phone(each(0..6), "/")
  click_all(tab, ["Pencil", "Bass, beat 8: 4"])
  last = tab.bounding_box("Start over")
  expect 0.0 <= last.x and last.x + last.width <= screen.width
  expect not tab.overflows_horizontally(css("html"))
}

test "a small phone shows the card's conclusion, and all of its buttons" {
  set_time_limit(120s)
  (tab, screen) = open_small_phone(each(0..6), "/")
  click_all(tab, ["Pencil", "Bass, beat 8: 4"])
  expect_card_in_sight(tab, screen, "You supposed 4 at Bass, beat 8. So it's 1.", "27 to go")
}

test "a small phone shows the conclusion of a second trial in an anthem" {
  set_time_limit(120s)
  (tab, screen) = open_small_phone(each(0..6), "/?tune=anthem-1")
  store_standstill(tab)
  click_all(tab, [
    "Pencil", "Tenor, beat 22: 5", "Bass, beat 22: 5", "Treble, beat 16: 4", "Treble, beat 17: 3",
  ])
  expect_card_in_sight(tab, screen, "You supposed 4 at Treble, beat 16. So it's 1.", "25 to go")
}

test "on a small phone the square opens with its drawing and its buttons in sight" {
  set_time_limit(120s)
  (tab, screen) = open_small_phone(each(0..6), "/")
  store_nearly_done(tab)
  tab.tap("Bass, beat 8: 1")
  wait(1300ms)
  frame = tab.bounding_box(css(".finale"))
  expect is_within(frame, screen)
  expect tab.texts(css(".finale .name, .finale button"))
    == ["Treble", "Alto", "Tenor", "Bass", "Hush", "Turn the page", "Close"]
  for box in tab.bounding_boxes(css(".square, .finale .name, .finale button")) {
    expect is_within(box, frame)
  }

  tab.finger_down(css(".square"), 0.0, 0.0)
  tab.finger_move(css(".square"), 0.0, 50.0)
  tab.finger_up()
  expect tab.is_visible("You're standing by the altos.")
  tab.tap("Close")
  expect tab.count(css("dialog")) == 0
}

test "the singing leaves the page at the bass, and the score follows it sideways" {
  set_time_limit(120s)
  tab = open_phone(each((390, 664), (844, 390)), "/?tune=anthem-1")
  store_standstill(tab)
  tab.click("Sing it so far")
  top = tab.bounding_box(css(".scroller")).y
  tab.scroll_by(css(".tune-heading"), 0.0, 400.0)
  frame = tab.bounding_box(css(".scroller"))
  expect frame.y == top - 400.0
  for beat in 2..=28 {
    expect becomes_true(3s, () => tab.texts(css(".beats .sounding")) == ["{beat}"])
    expect tab.bounding_box(css(".scroller")) == frame
    names = tab.bounding_box(css(".beats .margin"))
    sung = tab.bounding_box(css(".beats .sounding"))
    expect names.x + names.width <= sung.x and sung.x + sung.width <= frame.x + frame.width
  }
}
