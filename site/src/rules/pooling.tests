import ./gesture { Gesture, Mouth }
import ./grove { Grove }
import ./note { Note }
import ./snapshot { Snapshot }
import ./trunk { Trunk }

type Tab = first | second | third
type Deed = play | leave | take_up | fell | rest | choose | save | take_in | reload

// The number picks a tree, or one of all the saves that have ever been made.
type Steps = [(Tab, Deed, u8); 20]

fn depths(wood: Trunk) -> List<Int> {
  wood.rings.map(ring => ring.left.gone) + wood.rings.map(ring => ring.right.gone)
}

fn quiet_snapshot(one: Grove) -> Snapshot { Snapshot { ..one.snapshot(), was_sounding: false } }

test "tabs that hear saves late and out of order end up alike, with every bite, felling and last choice" (
  steps: Steps,
) {
  set_time_limit(120s)
  var tabs = List.filled(3, Grove(100)), saves: List<Snapshot> = [Grove(100).snapshot()]
  var deepest = Map<Int, List<Int>>(), felled = Set<Int>(), chosen = Map<Int, Note?>()
  for step, (tab, deed, number) in steps {
    edit here = tabs[Int(tab)]
    seed = here.trees[Int(number) % here.trees.size].seed
    drone = Gesture { mouth: Mouth { tongue: 200 * Int(tab) }, is_droning: true }
    match deed {
      :play => _ = here.sound(List.filled(here.trees.size, drone), 1.0)
      :leave => {
        here.hear(0, drone)
        here.leave(0, date_ms: 0)
      }
      :take_up => here.take_up(seed)
      :fell => {
        if seed != here.trees[here.front].seed { felled.add(seed) }
        here.fell(seed)
      }
      :rest => here.toggle_rest(seed)
      :choose => {
        chosen[seed] = Note.all.get(Int(number) % 9)
        here.choose_note(seed, chosen[seed], 1000 + step)
      }
      :save => saves.push(here.snapshot())
      :take_in => here.take_in(saves[Int(number) % saves.size])
      :reload => here = Grove.open(here.snapshot(), 5)
    }

    for one in tabs.flat_map(other => other.trees) {
      edit most = deepest.get_or_insert(one.seed, depths(one.trunk))
      for i, depth in depths(one.trunk) { most[i] = max(most[i], depth) }
    }
  }

  for step in 0..6 {
    sent = tabs[step % 3].snapshot()
    tabs[(step + 1) % 3].take_in(sent)
  }

  expect tabs.all(other => quiet_snapshot(other) == quiet_snapshot(tabs[0]))
  expect tabs[0].trees.all(one => one.stop.note == chosen.get_or_insert(one.seed, none))
  for seed, most in deepest {
    standing = tabs[0].trees.filter(one => one.seed == seed).map(one => depths(one.trunk))
    expect standing == if felled.has(seed) { [] } else { [most] }
  }
}
