import test_tabs { css, open_tab, wait }

// This runs in Chromium, which throws at any time, gain or frequency that it doesn't like.
test "the real choir can be started, interrupted and stopped" with test_tabs {
  tab = open_tab("/")
  tab.click("Bass, beat 1: 1")
  tab.click("Bass, beat 2: 2")
  tab.click("Sing it so far")
  wait(1s)
  expect tab.texts(css(".beats .sounding")) == ["2"]
  tab.click("Stop")
  tab.click("Hear beat 7")
  wait(3s)
  tab.click("Hear beat 1")
  expect tab.texts(css(".beats .sounding")) == ["1"] and tab.browser_messages().is_empty()
}
