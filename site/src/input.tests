import json
import test_tabs { css, wait }
import ./playing {
  hold_for, in_tree, lit_pads, middle_of, open_page, open_saved, saved_grove, spot_of, text_of,
  tiles_eaten,
}
import ./rules/saves { three_trees }
import ./rules/snapshot { Snapshot }

with test_tabs

test "tiles fall while any playing key is held, and only then" {
  set_time_limit(120s)
  (key, cap) = each(("space", "Space"), ("a", "A"), ("s", "S"), ("d", "D"), ("f", "F"))
  tab = open_page()
  wait(2s)
  expect tiles_eaten(tab) == 0
  tab.key_down(key)
  expect lit_pads(tab) == [cap]
  wait(5s)
  tab.key_up(key)
  eaten = tiles_eaten(tab)
  wait(3s)
  expect eaten > 0 and tiles_eaten(tab) == eaten and lit_pads(tab).is_empty()
}

test "the pointer leans on the overtone that it's over, and the arrows step from there" {
  tab = open_page()
  rung = tab.bounding_boxes(css(".ladder li"))[5]
  tab.point_at(css(".stage"), rung.x + rung.width * each(0.1, 0.9), 300.0)
  expect text_of(tab, ".ladder [aria-current=true] b") == "Overtone 5"
  tab.press("left")
  expect text_of(tab, ".ladder [aria-current=true] b") == "Overtone 4"
  for _ in 0..5 { tab.press("right") }
  expect text_of(tab, ".ladder [aria-current=true] b") == "Overtone 7"
}

test "the lips sit under the pointer, and open toward the top" {
  tab = open_page()
  tab.point_at(css(".stage"), 300.0, 600.0)
  low = tab.bounding_box(css(".lips"))
  (x, y) = middle_of(low)
  expect x.is_near(300.0, 1.0) and y.is_near(600.0, 1.0)
  tab.press("up")
  expect tab.bounding_box(css(".lips")).height > low.height
}

test "Shift and an arrow move the tongue between two overtones" {
  tab = open_page()
  tab.press("shift+right")
  tab.press("space")
  tab.press("n")
  expect saved_grove(tab).trees[0].phrase?.gesture_at(0).mouth.tongue == 210
}

test "the keys can bring the lips to wherever the pointer can" {
  set_time_limit(120s)
  tab = open_page()
  lips = css(".lips")
  (x, y) = each((240.0, 440.0), (352.0, 530.0), (381.0, 415.0))
  for _ in 0..10 {
    (across, down) = spot_of(tab, lips)
    if not across.is_near(x, 9.0) {
      tab.press(if across < x { "shift+right" } else { "shift+left" })
    }

    if not down.is_near(y, 9.0) {
      tab.press(if down < y { "shift+down" } else { "shift+up" })
    }
  }

  expect spot_of(tab, lips).0.is_near(x, 9.0) and spot_of(tab, lips).1.is_near(y, 9.0)
}

test "a press on the stage or a pad ends when it lifts, wherever it has slid to" {
  tab = open_page()
  tab.hover(each(css(".stage"), css(".pad:first-child")))
  tab.pointer_down()
  tab.point_at(css("h1"), 5.0, 5.0)
  expect lit_pads(tab) == ["Space"]
  tab.pointer_up()
  expect lit_pads(tab).is_empty()
}

test "two fingers and a key play together, and an interrupted touch leaves just the key" {
  set_time_limit(120s)
  tab = open_page()
  tab.finger_down(css(".stage"), 200.0, 200.0)
  tab.finger_down(css("[aria-label=Hoot]"), 10.0, 10.0, finger: 2)
  tab.key_down("a")
  expect lit_pads(tab) == ["Space", "A", "D"]
  tab.cancel_touch()
  expect lit_pads(tab) == ["A"]
}

test "a key that's pressed with Ctrl, Alt or Command plays nothing" {
  set_time_limit(120s)
  tab = open_page()
  modifier = each("ctrl", "alt", "meta")
  tab.key_down(modifier)
  tab.key_down("a")
  expect lit_pads(tab).is_empty()
  for key in ["a", modifier] { tab.key_up(key) }
  tab.key_down("a")
  expect lit_pads(tab) == ["A"]
}

test "Command lets go of a held key, and Ctrl doesn't" {
  set_time_limit(120s)
  (modifier, lit) = each<(Text, List<Text>)>(("ctrl", ["Space"]), ("meta", []))
  tab = open_page()
  tab.key_down("space")
  tab.key_down(modifier)
  expect lit_pads(tab) == lit
}

test "Enter holds the pad that has the focus, until it's let go" {
  set_time_limit(120s)
  tab = open_page()
  tab.focus(css("[aria-label=Hoot]"))
  tab.key_down("enter")
  wait(1s)
  expect lit_pads(tab) == ["D"]
  tab.key_up("enter")
  expect lit_pads(tab).is_empty()
}

test "leaving the tab lets go of the keys" {
  tab = open_page()
  tab.key_down("space")
  tab.hide()
  tab.show()
  expect lit_pads(tab).is_empty()
}

test "rested termites eat nothing, and Space doesn't press their button again" {
  tab = open_page()
  tab.click("Rest the termites")
  hold_for(tab, "space", 5s)
  expect tiles_eaten(tab) == 0 and tab.is_visible("Wake the termites")
  tab.key_down("r")
  tab.key_repeat("r")
  tab.key_up("r")
  hold_for(tab, "space", 5s)
  expect tiles_eaten(tab) > 0
}

test "a held key doesn't go on to play a trunk that another tab brings to the front" {
  set_time_limit(120s)
  tab = open_saved(json.encode(three_trees()))
  tab.key_down("d")
  tab.store(:local, "grove", json.encode(Snapshot { ..three_trees(), front: 0, choices: 1 }))
  wait(4s)
  expect tiles_eaten(tab) == 1
}

type Event = leave | choose | chosen_elsewhere | felled_elsewhere | shifted_elsewhere | same_save

test "a breath lasts for just as long as its trunk is in front" {
  set_time_limit(120s)
  tab = open_saved(json.encode(three_trees()))
  played = text_of(tab, "[aria-current=true] .name span")
  tab.key_down("d")
  tab.finger_down(css(".stage"), 200.0, 200.0)
  var saved = three_trees()
  match each(Event.all) {
    :leave => tab.press("n")
    :choose => tab.press_in(in_tree(1, "Play"), "enter")
    :chosen_elsewhere => (saved.front, saved.choices) = (0, 1)
    :felled_elsewhere => saved.felled.push(saved.trees.remove(2).seed)
    :shifted_elsewhere => saved.felled.push(saved.trees.remove(0).seed)
    :same_save => {}
  }

  tab.store(:local, "grove", json.encode(saved))
  is_in_front = text_of(tab, "[aria-current=true] .name span") == played
  expect lit_pads(tab) == if is_in_front { ["Space", "D"] } else { [] }
}
