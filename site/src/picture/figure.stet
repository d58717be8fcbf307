// One tree as it appears on the stage.
import browser
import ../rules/gesture { Gesture }
import ../rules/tree { Bite, Tree }
import ../rules/trunk { Side, Spot, ring_count }
import ./chips { Chip }
import ./enamel { Sheet }
import ./hollow { Air }
import ./layout { Place, Stage, outward }
import ./termites
import ./timber

pub type Figure {
  place: Place,
  bends: List<F64>,
  sheets: Sheets,
  air: Air = Air { ringing: List.filled(ring_count, 0.0) },
  falling: List<Chip> = [],
}

// These are painted for the place where the tree belongs.
type Sheets { home: Place, wood: Sheet, boughs: List<Sheet> }

fn Sheets.new(tree: Tree, home: Place, stage: Stage) -> Sheets {
  pixels_a_tile = home.tile * stage.pixel_ratio
  Sheets {
    home,
    wood: timber.paint_wood(tree.seed, tree.trunk, pixels_a_tile).dimmed(home.haze),
    boughs: Side.all.map(
      side => timber.paint_bough(tree.seed, side, pixels_a_tile).dimmed(home.haze)
    ),
  }
}

pub fn Figure.new(tree: Tree, place: Place, home: Place, stage: Stage) -> Figure {
  Figure { place, bends: layout.bends(tree.seed), sheets: Sheets(tree, home, stage) }
}

pub fn Figure.move_toward(edit self, tree: Tree, home: Place, stage: Stage, seconds: F64) {
  if @sheets.home != home { @sheets = Sheets(tree, home, stage) }

  share = if stage.is_calm { 1.0 } else { 1.0 - (-seconds * 5.0).exp() }
  @place.x += (home.x - @place.x) * share
  @place.y += (home.y - @place.y) * share
  @place.tile += (home.tile - @place.tile) * share
}

// The glow eases toward what the breath is doing, so that it never flashes.
pub fn Figure.breathe(edit self, tree: Tree, breath: Gesture, seconds: F64, is_calm: Bool) {
  share = 1.0 - (-seconds * (if is_calm { 3.0 } else { 11.0 })).exp()
  @air.loudness += (breath.force() - @air.loudness) * share
  for ring, ringing in breath.ringing(tree.voice) {
    @air.ringing[ring] += (ringing - @air.ringing[ring]) * share
  }

  if not is_calm { @air.seconds += seconds }
}

// The tree has already lost these tiles.
pub fn Figure.shed(edit self, tree: Tree, bites: [Bite], seconds: F64) {
  for edit chip in @falling { chip.seconds += seconds }
  @falling.retain(chip => not chip.has_landed())
  for i, bite in bites {
    @falling.push(Chip.of(bite, tree.trunk.tiles_eaten() - bites.size + i, @bends))
  }
}

pub fn Figure.draw_crown(self, pen: CanvasRenderingContext2D, tree: Tree) {
  top = ring_count - 1
  tremble = @air.loudness * (0.002 + 0.009 * tree.voice.openness) * (@air.seconds * 31.0).sin()
  @in_tiles(pen, () => hollow.draw_ripples(pen, @bends[top], tree.voice.openness, @air))
  for side in Side.all {
    reach = tree.trunk.span(Spot { ring: top, side }).reach
    @in_tiles(pen, () => {
      pen.translate(@bends[top] + outward(side) * (F64(reach) - 1.5), -ring_count)
      pen.rotate(
        0.014 * (@air.seconds * 0.8 + F64(tree.seed + Int(side))).sin() + outward(side) * tremble
      )
      @sheets.boughs[Int(side)].draw(pen)
    })
  }
}

pub fn Figure.draw_trunk(self, pen: CanvasRenderingContext2D, tree: Tree) {
  @in_tiles(pen, () => {
    @sheets.wood.draw(pen)
    hollow.draw(pen, tree.trunk, @bends, @air)
    chips.draw_fallen(pen, tree.trunk.tiles_eaten(), @falling)
    termites.draw(pen, tree, @bends, @air)
    for chip in @falling { chip.draw(pen, @bends) }
  })
}

// The name ties a tree to its row in the list. A small stage has no room for it.
pub fn Figure.draw_name(self, pen: CanvasRenderingContext2D, tree: Tree) {
  if @place.tile < 3.0 { return }
  pen.font = "italic 13px Georgia, serif"
  pen.text_align = :center
  pen.fill_style = enamel.cream.css(opacity: 0.8)
  pen.fill_text(tree.name(), @place.x, @place.y + @place.tile * 4.5 + 12.0)
}

fn Figure.in_tiles(self, pen: CanvasRenderingContext2D, draw: fn()) {
  pen.save()
  pen.translate(@place.x, @place.y)
  pen.scale(@place.tile, @place.tile)
  draw()
  pen.restore()
}
