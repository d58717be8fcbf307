import test_tabs { css, open_tab, wait }
import ./playing { hold_for, open_page, saved_grove, text_of }
import ./rules/helpers { chambers }

with test_tabs

test "the page credits the didgeridoo" {
  tab = open_tab("/")
  expect tab.has_text(
    css("footer"),
    "didgeridoo, an instrument of the Aboriginal peoples of northern Australia",
  )
}

test "a young trunk has the notes of a plain pipe" {
  tab = open_tab("/")
  expect tab.texts(css(".readout h2, .readout span"))
    == ["Thin and stuffy", "G2 · 98 Hz", "0 tiles eaten · 0%"]
  expect tab.texts(css(".ladder small"))
    == [98, 294, 490, 686, 882, 1078, 1274, 1470].map(hz => "{hz} Hz")
}

test "the hint follows the playing" {
  tab = open_page()
  expect text_of(tab, ".hint") == "Hold Space, or press and hold the picture."
  hold_for(tab, "space", 4s)
  expect text_of(tab, ".hint").starts_with("Keep blowing.")
  tab.press("r")
  expect text_of(tab, ".hint").starts_with("The termites are resting")
}

test "the README's first sitting goes as it says" {
  set_time_limit(240s)
  tab = open_page()
  hold_for(tab, "space", 500ms)
  expect text_of(tab, ".readout h2, .pitch") == "Thin and stuffy | G2 · 98 Hz"

  tab.press("right")
  expect text_of(tab, ".ladder [aria-current=true] b") == "Overtone 3"
  hold_for(tab, "space", 1m)
  wait(2s)
  expect chambers(saved_grove(tab).trees[0].trunk) == 4
  expect not text_of(tab, ".pitch").starts_with("G2")

  for (key, time) in [("space", 2s), ("d", 1s)] {
    hold_for(tab, key, time)
    tab.press("n")
  }

  expect text_of(tab, ".roster h2, .roster .strip small") == "The grove 3 of 7 | 5 beats | 5 beats"
  expect tab.count(css(".roster .marker")) == 2

  tab.press("p")
  expect tab.count(css(".roster .marker")) == 0
  tab.reload()
  tab.press("p")
  expect tab.count(css(".roster .marker")) == 2
}

test "no run of clicks, keys and reloads breaks the page" {
  set_time_limit(120s)
  open_page().run_random_steps(40)
}
