// Opens the saved grove from its two copies: the save in local storage, which is there at once, and
// the spare copy on disk, which may be slow. This says which are used, and in what order.
// rules/grove/opening.stet says which of their trees then stand.
import json
import ./notices
import ./rules/rescue { Rescue }
import ./rules/snapshot { Snapshot }
import ./session
import ./spare

// The text of a copy, and the grove in it unless it's damaged.
pub data Stored { text: Text, whole: Snapshot? }

pub fn Stored.of(take text: Text) -> Stored { Stored { whole: rescue.read_whole(text), text } }

// Until then nothing may be saved, since it would take the place of a grove that hasn't been read.
pub var has_opened = false

pub fn open(save: Stored?) {
  // A whole save doesn't wait for the spare copy, which can only add to it.
  if save?.whole is none { open_after_waiting(save) } else { open_from(save, none) }

  spare_text = await spare.read_copy()
  open_from(save, if spare_text == save?.text { none } else { spare_text.map(Stored.of) })

  // It has missed any save that was made while it was being read.
  spare.write_copy(json.encode(session.grove.snapshot()))
}

// Saving mustn't wait for ever on a browser that never answers.
action open_after_waiting(save: Stored?) {
  skip if running

  await sleep(5s)
  open_from(save, none)
}

// Opens the copies that there are so far. The save isn't opened alone a second time.
fn open_from(save: Stored?, spare_copy: Stored?) {
  is_first = not @has_opened
  @has_opened = true
  match (save, spare_copy) {
    (some(first), some(second)) => open_both(first, second, is_first)
    (some(only), none) => if is_first { open_alone(only) }
    (none, some(only)) => open_alone(only)
    (none, none) => {}
  }
}

// A damaged save that the slot can't read either is kept under "grove.unread" at the next save.
fn open_alone(only: Stored) {
  if only.whole is some(whole) { return session.reopen(whole) }
  found = Rescue.of(only.text)
  session.reopen(found.saved)
  notices.warn(notices.of_rescue(found))
}

// The two copies differ. A whole save has first call on the room, and otherwise the spare copy has.
fn open_both(save: Stored, spare_copy: Stored, is_first: Bool) {
  from_spare = spare_copy.whole else Rescue.of(spare_copy.text).saved
  is_made_good = save.whole is none and not from_spare.trees.is_empty()
  if save.whole is not none {
    session.top_up(from_spare)
  } else if is_made_good {
    session.reopen(from_spare)
    session.reopen(Rescue.of(save.text).saved)
  } else if is_first {
    open_alone(save)
  }

  seeds = Set.of(rescue.seeds_in(save.text) + rescue.seeds_in(spare_copy.text))
  lost = seeds.filter(seed => not session.grove.knows_of(seed))
  if notices.of_copies(is_made_good, spare_copy.whole is none, lost) is some(notice) {
    notices.warn(notice)
  }
}
