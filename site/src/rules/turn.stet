// Tabs take turns to sound the grove. Every save passes on the latest turn that its tab knows of,
// so a tab learns that its own is over from any of them.
import json { Json }

// When a tab last set the grove sounding, by the device's clock. The page's own clock tells apart
// two tabs that did so at the same moment. Both are 0 in a save from before there were turns.
pub data Turn { date_ms: Int = 0, page_ms: Int = 0 }

pub Turn is Json

pub fn Turn.is_after(self, other: Turn) -> Bool {
  @date_ms > other.date_ms or (@date_ms == other.date_ms and @page_ms > other.page_ms)
}

// It's later than this one, even if the device's clock has been put back.
pub fn Turn.next(self, date_ms: Int, page_ms: Int) -> Turn {
  claim result.is_after(self) and result.date_ms >= date_ms

  Turn { date_ms: max(@date_ms + 1, date_ms), page_ms }
}

// So two tabs agree on which of them is to sound.
pub proof fn one_turn_wins(first: Turn, second: Turn) {
  claim first == second or first.is_after(second) != second.is_after(first)
}
