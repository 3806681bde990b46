import test_tabs { css, open_tab }

test "the page draws everyone at the first reunion" with test_tabs {
  expect open_tab("/").count(css("[data-feature=nose]")) == 8
}
