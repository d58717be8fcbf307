// Reads a saved grove, or as much as is left of one that has been damaged.
import json { Node }
import ./grove { most_trees }
import ./note { Note, Stop }
import ./phrase { Cue, Phrase, longest_ms }
import ./snapshot { Seed, Snapshot, TreeSnapshot }
import ./trunk { Trunk }
import ./turn { Turn }

// No playing takes a seed or a count this far, and it leaves room to go on counting.
const largest_count = 1 << 52

// If the next seed is lost this many are skipped, so that a lost tree isn't begun again, whole.
const seeds_to_skip = 1_000_000

pub data Rescue { saved: Snapshot = Snapshot {}, lost_trees: Int = 0, lost_phrases: Int = 0 }

spec fn are_walls_joined(saved: Snapshot) -> Bool {
  every tree in saved.trees { tree.trunk.is_wall_joined() }
}

// A trunk with a gap in its wall is as good as unreadable.
pub fn decode(text: Str) -> Snapshot? {
  saved = try json.try_decode<Snapshot>(text)
  if saved.trees.all(tree => tree.trunk.is_wall_joined()) { saved } else { none }
}

// This is none unless the text is one that the page could have saved.
pub fn read_whole(text: Str) -> Snapshot? {
  claim if result is some(whole) { are_walls_joined(whole) }

  saved = try decode(text)
  is_whole = 1 <= saved.trees.size <= most_trees
    and Set.of(saved.trees.map(tree => Int(tree.seed))).size == saved.trees.size
    and saved.first_unused_seed() <= largest_count
    and is_count(saved.choices)
    and is_count(saved.turn.date_ms)
    and saved.trees.all(tree => is_plausible(tree) and not saved.felled.has(tree.seed))
  if is_whole { saved } else { none }
}

fn is_plausible(tree: TreeSnapshot) -> Bool {
  [tree.rest_presses, tree.phrase_changes, tree.repeat_changes, tree.stop.revision].all(is_count)
    and (tree.phrase_state() == :kept or not tree.is_repeating)
    and is_start(tree.phrase?.start_ms else 0)
    and is_count(tree.phrase?.revision else 0)
}

fn is_start(ms: Int) -> Bool { -largest_count < ms < largest_count }

fn is_count(number: Int) -> Bool { 0 <= number < largest_count }

// A tree is rescued if its seed and its trunk can be read, whatever has become of the rest. It's
// for the grove to say whether there's room.
pub fn Rescue.of(text: Str) -> Rescue {
  claim are_walls_joined(result.saved)

  var found = Rescue {}
  doc = json.parse(up_to_break(text)) catch _ { return found }
  for node in items_of(doc.at("trees")) {
    if read_tree(node) is some(tree)
        and tree.trunk.is_wall_joined()
        and found.saved.tree(tree.seed) is none {
      if node.at("phrase").has_value() and tree.phrase is none { found.lost_phrases += 1 }
      found.saved.trees.push(tree)
    } else {
      found.lost_trees += 1
    }
  }

  edit saved = found.saved
  played = read_count(doc.at("trees").item(doc.at("front").as_int() else 0).at("seed"))
  saved.front = saved.trees.find_where(tree => tree.seed == played) else 0
  saved.felled =
    items_of(doc.at("felled")).filter_map(read_count).filter(seed => saved.tree(seed) is none)
  saved.next_seed = read_count(doc.at("next_seed")) else (saved.first_unused_seed() + seeds_to_skip)
  saved.choices = read_count(doc.at("choices")) else 0
  if json.try_decode<Turn>(doc.at("turn").json()) is some(last) and is_count(last.date_ms) {
    saved.turn = last
  }

  found
}

// Every seed that can be read, even if its trunk can't.
pub fn seeds_in(text: Str) -> List<Int> {
  doc = json.parse(up_to_break(text)) catch _ { return [] }
  items_of(doc.at("trees")).filter_map(node => read_count(node.at("seed"))).map(seed => Int(seed))
}

// The JSON as far as any break in it, with its brackets closed.
fn up_to_break(text: Str) -> Text {
  error = json.find_error(text, false) else return text
  json.complete_partial(text.first_bytes(error.offset else text.size)) else ""
}

// Termites whose switch or stopping note can't be read are rested, since what they'd eat can't be
// put back. A phrase counts as kept unless it's plainly a draft.
fn read_tree(node: Node) -> TreeSnapshot? {
  phrase = read_phrase(node.at("phrase"))
  is_repeating = phrase is not none and node.at("is_repeating").as_bool() == true
  stop = read_stop(node)
  TreeSnapshot {
    seed: try read_count(node.at("seed")),
    stop: stop else Stop {},
    trunk: try json.try_decode<Trunk>(node.at("trunk").json()),
    is_resting: stop is none or (node.at("is_resting").as_bool() else true),
    rest_presses: read_count(node.at("rest_presses")) else 0,
    phrase_changes: read_count(node.at("phrase_changes")) else 0,
    repeat_changes: read_count(node.at("repeat_changes")) else 0,
    is_draft: not is_repeating and node.at("is_draft").as_bool() == true,
    is_repeating,
    phrase,
  }
}

// A tree from before there were stopping notes has none. A note whose date can't be read is kept,
// as the oldest of choices.
fn read_stop(tree: Node) -> Stop? {
  node = tree.get("stop") else return Stop {}
  _ = try node.as_object()
  revision: Int = read_count(node.at("revision")) else 0
  if not node.at("note").has_value() { return Stop { revision } }
  Stop { note: try Note.from_name(try node.at("note").as_text()), revision }
}

// A phrase whose start can't be read starts at the top. It counts as just older than it was, so
// that a whole copy can make it good.
fn read_phrase(node: Node) -> Phrase? {
  cues = try json.try_decode<List<Cue>>(node.at("cues").json())
  length_ms = try node.at("length_ms").as_int()
  if not (1 <= length_ms <= longest_ms) or cues.any(cue => cue.at_ms < 0) { return none }
  revision: Int = read_count(node.at("revision")) else 0
  if node.at("start_ms").as_int() is some(start_ms) and is_start(start_ms) {
    return Phrase { cues, length_ms, start_ms, revision }
  }

  Phrase { cues, length_ms, revision: max(revision - 1, 0) }
}

fn read_count(node: Node) -> Seed? {
  count = try node.as_int()
  if is_count(count) { count } else { none }
}

fn items_of(node: Node) -> List<Node> {
  var items = List<Node>()
  for item in node.as_list() else return items { items.push(item) }
  items
}
