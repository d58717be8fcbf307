// Whether the grove is sounding. Only one tab may sound it, so they take turns.
part of grove

pub fn Grove.has_repeats(self) -> Bool { @trees.any(one => one.is_repeating) }

pub fn Grove.is_sounding(self) -> Bool { @has_repeats() and not @is_paused }

// Resuming takes a turn. Its date ranks it against those that this tab hasn't heard of.
pub fn Grove.set_paused(edit self, is_paused: Bool, now_ms: Int, date_ms: Int) {
  claim begins_from_top(old self, self, now_ms)

  if not is_paused and not @is_sounding() { @count_from(now_ms) }
  if not is_paused { @turn = @turn.next(date_ms, now_ms) }
  @is_paused = is_paused
  @choices += 1
}

// Catches up with a save's turn and its count of choices, and pauses if another tab has begun
// sounding since this one did.
fn Grove.follow_turn(edit self, saved: Snapshot) {
  // The tab that was resumed last goes on.
  claim if saved.turn != Turn {} and not saved.turn.is_after(old @turn) {
    @is_paused == old @is_paused
  }

  is_later = saved.turn.is_after(@turn)
  if (is_later or @is_overtaken_by_old_tab(saved)) and @has_repeats() { @is_paused = true }
  if is_later { @turn = saved.turn }
  @choices = max(@choices, saved.choices)
}

// A tab that's still running a version from before turns only says whether it's sounding.
fn Grove.is_overtaken_by_old_tab(self, saved: Snapshot) -> Bool {
  saved.turn == Turn {} and saved.was_sounding and saved.choices > @choices
}
