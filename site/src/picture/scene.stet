// The whole picture.
import browser
import ../rules/gesture { Gesture }
import ../rules/grove { Grove }
import ../rules/tree { Bite }
import ./backdrop
import ./enamel { Sheet }
import ./figure { Figure }
import ./layout { Place, Stage }

// The figures are kept by their trees' seeds.
pub type Scene { pub readonly stage: Stage, wall: Sheet, figures: Map<Int, Figure> = Map() }

pub fn Scene.new(stage: Stage) -> Scene { Scene { stage, wall: backdrop.paint(stage) } }

// `breaths` and `fallen` have an item for each tree.
pub fn Scene.advance(
  edit self,
  grove: Grove,
  breaths: [Gesture],
  fallen: [List<Bite>],
  seconds: F64,
) {
  is_opening = @figures.size == 0
  @figures.retain((seed, _) => grove.index_of(seed) is not none)
  for i, tree in grove.trees {
    home = @stage.place(i, grove.front)
    if not @figures.has(tree.seed) {
      // A tree that's begun later grows up out of the ground.
      start = if is_opening { home } else { Place { ..home, tile: 0.0 } }
      @figures[tree.seed] = Figure(tree, start, home, @stage)
    }

    edit shown = @figures.get(tree.seed) else panic("the tree has just been given a figure")
    shown.move_toward(tree, home, @stage, seconds)
    shown.breathe(tree, breaths[i], seconds, @stage.is_calm)
    shown.shed(tree, fallen[i], seconds)
  }
}

// All the crowns go behind all the trunks, so that no leaf hides a hollow, and the names go in
// front.
pub fn Scene.draw(self, pen: CanvasRenderingContext2D, grove: Grove) {
  pen.reset_transform()
  pen.scale(@stage.pixel_ratio, @stage.pixel_ratio)
  @wall.draw(pen)
  far_to_near =
    List.filled_by(grove.trees.size, i => i).sorted_by(i => @stage.place(i, grove.front).y)
  for i in far_to_near {
    @figure_of(grove.trees[i].seed).draw_crown(pen, grove.trees[i])
  }

  for i in far_to_near {
    @figure_of(grove.trees[i].seed).draw_trunk(pen, grove.trees[i])
  }

  for i, tree in grove.trees {
    if i != grove.front { @figure_of(tree.seed).draw_name(pen, tree) }
  }
}

fn Scene.figure_of(self, seed: Int) -> read Figure {
  @figures.get(seed) else panic("the scene is advanced before it's drawn")
}
