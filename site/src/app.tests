import test_tabs { css, open_tab }

with test_tabs

test "the page credits the didgeridoo" {
  tab = open_tab("/")
  expect tab.has_text(
    css("footer"),
    "didgeridoo, an instrument of the Aboriginal peoples of northern Australia",
  )
}
