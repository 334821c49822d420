// The scale drawn as a ring.
import test_tabs { css, open_tab }
import ./choir { Choir }
import ./support/silent_choir { SilentChoir }

with test_tabs, Choir = SilentChoir {}

test "the ring shows who sings what on the selected beat, and where they clash" {
  tab = open_tab("/")
  tab.click("Tenor, beat 7: 2")
  tab.click("Bass, beat 7: 2")
  expect tab.texts(css("[data-degree='7'] .names")) == ["treble"]
  expect tab.texts(css("[data-degree='2'] .names")) == ["tenor", "bass"]
  expect tab.count(css("figure line")) == 1 and tab.count(css(".clash")) == 0
  tab.click("Treble, beat 6: 2")
  tab.click("Alto, beat 5: 1, given")
  tab.click("Tenor, beat 5: 2")
  expect tab.texts(css("[data-degree='1'] .names")) == ["alto"] and tab.count(css(".clash")) == 1
}

test "the ring counts up clockwise, as its caption says" {
  tab = open_tab("/")
  [top, right, left] = [1, 2, 7].map(
    degree => tab.bounding_box(css("[data-degree='{degree}'] .figure"))
  ) else panic("there are three")
  expect left.x < top.x < right.x and top.y < right.y
}
