import test_tabs { css, open_tab }

with test_tabs

test "the pages can be turned back to 1890, but not past the latest" {
  tab = open_tab("/")
  expect tab.texts(css(".photos h2")) == ["1920"] and tab.count(css(".photos [data-name]")) == 8
  expect tab.is_disabled("Later page") and tab.is_disabled("1925")
  tab.click("Earlier page")
  expect tab.texts(css("figcaption strong")) == ["Linden Street", "The attic flat"]
  tab.click("1890")
  expect tab.is_disabled("Earlier page")
  expect tab.texts(css(".photos .name")) == ["Mabel, 3", "Leopold, 35", "Bertha, 28"]
  tab.click("Later page")
  expect tab.texts(css(".photos h2")) == ["1895"]
}
