// What the player is told of damage to the saved grove, and of trees for which there's no room.
import widgets/toasts
import ./rules/grove { most_trees }
import ./rules/rescue { Rescue }
import ./rules/tree { name_of }
import ./session

// The trees for which there was no room, and those of them that the player has been told of.
live crowded_out = session.grove.crowded_out().difference(session.grove.gave_way)
var reported = Set<Int>()

// It stays until it's dismissed.
pub fn warn(notice: Str) { toasts.show(notice, kind: :warning, duration: 0s) }

// For a damaged copy that was opened alone.
pub fn of_rescue(found: Rescue) -> Text {
  if found.saved.trees.is_empty() {
    return "Your saved grove was damaged, and no tree could be rescued."
  }

  standing = min(found.saved.trees.size, most_trees)
  lost_trees = found.lost_trees + found.saved.trees.size - standing
  var lost = List<Text>()
  if lost_trees > 0 { lost.push(lost_trees.with_noun("tree", "trees")) }
  if found.lost_phrases > 0 { lost.push(found.lost_phrases.with_noun("phrase", "phrases")) }
  rescued = "Your saved grove was damaged. Rescued: {standing.with_noun("tree", "trees")}."
  if lost.is_empty() { rescued } else { "{rescued} Lost: {lost.join(" and ")}." }
}

// For two copies that were opened together. `lost` has the seeds of the trees that are whole in
// neither.
pub fn of_copies(is_made_good: Bool, is_spare_damaged: Bool, lost: Set<Int>) -> Text? {
  var news = List<Text>()
  if is_made_good {
    news.push("Your saved grove was damaged, so it was opened from a spare copy.")
  }

  if is_spare_damaged { news.push("The spare copy of your grove was damaged.") }
  if not lost.is_empty() { news.push("Lost: {lost.map(name_of).join(" and ")}.") }
  if news.is_empty() { none } else { news.join(" ") }
}

task report_crowding {
  restart on @crowded_out

  names = @crowded_out.difference(@reported).map(name_of)
  if names.is_empty() { return }
  @reported.add_all(@crowded_out)
  warn("There was no room for {names.join(" or ")}. A grove holds {most_trees} trees.")
}
