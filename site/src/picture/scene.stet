// The whole picture.
import browser
import ../rules/gesture { Gesture }
import ../rules/tree { Bite, Tree }
import ./backdrop
import ./enamel { Sheet }
import ./figure { Figure }
import ./layout { Stage }

// The figures are kept by their trees' seeds.
pub type Scene { pub readonly stage: Stage, wall: Sheet, figures: Map<Int, Figure> = Map() }

pub fn Scene.new(stage: Stage) -> Scene { Scene { stage, wall: backdrop.paint(stage) } }

pub fn Scene.advance(edit self, tree: Tree, breath: Gesture, bites: [Bite], seconds: F64) {
  if not @figures.has(tree.seed) {
    @figures[tree.seed] = Figure(tree, @stage.front(), @stage.pixel_ratio)
  }

  edit shown = @figures.get(tree.seed) else panic("the tree has just been given a figure")
  shown.breathe(tree, breath, seconds, @stage.is_calm)
  shown.shed(tree, bites, seconds)
}

pub fn Scene.draw(self, pen: CanvasRenderingContext2D, tree: Tree) {
  pen.reset_transform()
  pen.scale(@stage.pixel_ratio, @stage.pixel_ratio)
  @wall.draw(pen)
  shown = @figures.get(tree.seed) else return
  shown.draw_crown(pen, tree)
  shown.draw_trunk(pen, tree)
}
