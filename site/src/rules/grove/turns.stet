// Whether the grove is sounding. Only one tab may sound it, so they take turns.
part of grove

pub fn Grove.has_repeats(self) -> Bool { @trees.any(one => one.is_repeating) }

pub fn Grove.is_sounding(self) -> Bool { @has_repeats() and not @is_paused }

// Resuming takes a turn. Its date ranks it against those that this tab hasn't heard of.
pub fn Grove.set_paused(edit self, is_paused: Bool, now_ms: Int, date_ms: Int) {
  claim begins_from_top(old self, self, now_ms)

  if not is_paused and not @is_sounding() { @count_from(now_ms) }
  if not is_paused { @turn = @turn.next(date_ms, now_ms) }
  @is_paused = is_paused
  @choices += 1
}
