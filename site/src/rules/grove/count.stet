// The one count that every phrase goes round in, and who is blowing through each tree as it runs.
part of grove

// How far the count has come from its top, at a time on the page's clock.
pub fn Grove.count_at(self, now_ms: Int) -> Int { now_ms - @top_ms }

pub fn Grove.count_from(edit self, now_ms: Int) {
  @top_ms = now_ms
  @recorder.count_from(now_ms)
}

// Who is blowing through a tree.
pub fn Grove.source(self, index: Int) -> Source {
  if @trees[index].is_repeating and not @is_paused and @trees[index].phrase is some(last) {
    return :repeating(last)
  }

  if index == @front { :player } else { :nobody }
}

// What each tree is being played with, at a time on the page's clock.
pub fn Grove.breaths(self, now_ms: Int, played: Gesture) -> List<Gesture> {
  List.filled_by(@trees.size, index => @source(index).gesture_at(@count_at(now_ms), played))
}
