import test_tabs { css, open_tab }

with test_tabs

test "the first visit draws an example" {
  tab = open_tab("/")
  expect tab.texts(css("[data-end] .height")) == ["6.0 m", "5.5 m"]
}
