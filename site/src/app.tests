import test_tabs { css, open_tab }

with test_tabs

test "the first visit draws an example" {
  tab = open_tab("/")
  expect tab.texts(css("[data-end] .height")) == ["6.0 m", "5.5 m"]
}

test "the full field has every obstacle, and the tightest point is marked" {
  tab = open_tab("/")
  expect tab.texts(css(".thing:not(.absent) .name"))
    == ["Orchard", "Sound truck", "Main stage", "Crowd"]

  // The stage's roof is at 1.89 + 7.8 m. At its far end, the line of sight is at 7.74 m, and the
  // oval's radius is 0.95 m.
  expect tab.texts(css(".tightest text")) == ["2.9 m too high"]
}
