import test_tabs { css, open_tab }

test "the page prints the harmony rules" with test_tabs {
  expect open_tab("/").count(css("li")) == 4
}
