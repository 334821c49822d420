// How to play. rules_card.tests checks its examples against the rules.
import test_tabs { css, open_tab }
import ./choir { Choir }
import ./support/playing { staves }
import ./support/silent_choir { SilentChoir }

with test_tabs, Choir = SilentChoir {}

test "the help opens over the tune, and its keys don't reach the score" {
  tab = open_tab("/")
  tab.click("Bass, beat 1: 1")
  tab.click("How to play")
  expect tab.texts(css(".shapes .triangle")) == ["1", "4"]
  tab.press("4")
  tab.click("Back to the tune")
  expect staves(tab)[3] == "1......."
}

test "How to play teaches the pencil, and lists its key" {
  tab = open_tab("/")
  tab.click("How to play")
  expect tab.texts(css(".help h3")) == ["The pencil", "Keys"]
  expect tab.has_text(css(".help"), "“Ink that” rubs out only the latest trial.")
  expect tab.is_visible("Turn Pencil on or off")
}
