// The strip below the score.
import test_tabs { css, open_tab }
import ./choir { Choir }
import ./support/playing { click_all }
import ./support/silent_choir { SilentChoir }

with test_tabs, Choir = SilentChoir {}

test "the strip goes to a beat's open note before a penciled one, and to that before ink" {
  tab = open_tab("/")
  tab.resize(800, 900)
  click_all(tab, ["Treble, beat 1: 3", "Pencil", "Alto, beat 1: 5", "Pencil", "Go to beat 1"])
  expect tab.attribute(css(".selected"), "id") == "note-3"
  click_all(tab, ["Bass, beat 1: 1", "Go to beat 1"])
  expect tab.attribute(css(".selected.penciled"), "id") == "note-1"
}

test "the strip goes to a beat's red note before an open one" {
  tab = open_tab("/")
  tab.resize(800, 900)
  click_all(tab, ["Alto, beat 1: 2", "Bass, beat 8: 1", "Go to beat 1"])
  expect tab.attribute(css(".selected.broken"), "id") == "note-1"
  expect tab.count(css("#note-0.settled")) == 0
}

test "the overview of a long tune shows where the work is, and goes there" {
  tab = open_tab("/?tune=anthem-1")
  expect tab.count(css("[data-state=open]")) == tab.count(css(".cell:not(.settled)"))
  tab.click("Bass, beat 28: 4")
  tab.click("Go to beat 1")
  expect tab.bounding_box(css("#note-111")).x > tab.bounding_box(css(".leaf")).width
  expect tab.count(css(".overview button:last-child i:last-child[data-state=broken]")) == 1
  expect tab.bounding_box(css(".overview button:last-child i:last-child")).width > 10.0
  tab.click("Go to beat 28")
  expect tab.bounding_box(css(".cell.selected.broken")).overlaps(tab.bounding_box(css(".leaf")))
}
