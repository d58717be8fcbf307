import test_tabs { css, open_tab }
import ./playing { hold_for, open_page, text_of }

with test_tabs

test "the page credits the didgeridoo" {
  tab = open_tab("/")
  expect tab.has_text(
    css("footer"),
    "didgeridoo, an instrument of the Aboriginal peoples of northern Australia",
  )
}

test "a young trunk has the notes of a plain pipe" {
  tab = open_tab("/")
  expect tab.texts(css(".readout h2, .readout span"))
    == ["Thin and stuffy", "G2 · 98 Hz", "0 tiles eaten · 0%"]
  expect tab.texts(css(".ladder small"))
    == [98, 294, 490, 686, 882, 1078, 1274, 1470].map(hz => "{hz} Hz")
}

test "the hint follows the playing" {
  tab = open_page()
  expect text_of(tab, ".hint") == "Hold Space, or press and hold the picture."
  hold_for(tab, "space", 4s)
  expect text_of(tab, ".hint").starts_with("Keep blowing.")
  tab.press("r")
  expect text_of(tab, ".hint").starts_with("The termites are resting")
}

test "no run of clicks, keys and reloads breaks the page" {
  set_time_limit(120s)
  open_page().run_random_steps(40)
}
