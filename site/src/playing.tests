// Steps that the page tests share.
import test_tabs { BrowserTab, css, open_blank_tab, wait }

pub fn open_page() -> BrowserTab {
  tab = open_blank_tab()
  tab.set_frame_rate(5)
  tab.visit("/")
  wait(250ms)
  tab
}

pub fn hold_for(tab: BrowserTab, key: Str, time: Duration) {
  tab.key_down(key)
  wait(time)
  tab.key_up(key)
}

pub fn text_of(tab: BrowserTab, selector: Str) -> Text { tab.texts(css(selector)).join(" | ") }

pub fn tiles_eaten(tab: BrowserTab) -> Int {
  text_of(tab, ".eaten").cut(' ').0.to_int() else panic("the readout has no count")
}

// The keys of the pads that are lit.
pub fn lit_pads(tab: BrowserTab) -> List<Text> { tab.texts(css(".pad[aria-pressed=true] kbd")) }
