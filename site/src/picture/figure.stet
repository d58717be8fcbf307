// One tree as it appears on the stage.
import browser
import ../rules/tree { Tree }
import ../rules/trunk { Side, Spot, ring_count }
import ./enamel { Sheet }
import ./hollow
import ./layout { Place, outward }
import ./timber

pub type Figure { place: Place, bends: List<F64>, sheets: Sheets }

type Sheets { pixels_a_tile: F64, wood: Sheet, boughs: List<Sheet> }

fn Sheets.new(tree: Tree, pixels_a_tile: F64) -> Sheets {
  Sheets {
    pixels_a_tile,
    wood: timber.paint_wood(tree.seed, tree.trunk, pixels_a_tile),
    boughs: Side.all.map(side => timber.paint_bough(tree.seed, side, pixels_a_tile)),
  }
}

pub fn Figure.new(tree: Tree, place: Place, pixel_ratio: F64) -> Figure {
  Figure { place, bends: layout.bends(tree.seed), sheets: Sheets(tree, place.tile * pixel_ratio) }
}

pub fn Figure.draw_crown(self, pen: CanvasRenderingContext2D, tree: Tree) {
  top = ring_count - 1
  for side in Side.all {
    reach = tree.trunk.span(Spot { ring: top, side }).reach
    @in_tiles(pen, () => {
      pen.translate(@bends[top] + outward(side) * (F64(reach) - 1.5), -ring_count)
      @sheets.boughs[Int(side)].draw(pen)
    })
  }
}

pub fn Figure.draw_trunk(self, pen: CanvasRenderingContext2D, tree: Tree) {
  @in_tiles(pen, () => {
    @sheets.wood.draw(pen)
    hollow.draw(pen, tree.trunk, @bends)
  })
}

fn Figure.in_tiles(self, pen: CanvasRenderingContext2D, draw: fn()) {
  pen.save()
  pen.translate(@place.x, @place.y)
  pen.scale(@place.tile, @place.tile)
  draw()
  pen.restore()
}
