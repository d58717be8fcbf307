// The inside of a trunk. It's drawn afresh in every frame, from the same rings that make the voice.
import browser
import ../rules/trunk { Trunk }
import ./enamel { Glaze }

const darkness = Glaze { red: 16.0, green: 18.0, blue: 24.0 }

pub fn draw(pen: CanvasRenderingContext2D, wood: Trunk, bends: [F64]) {
  pen.fill_style = darkness.css()
  pen.begin_path()
  for i, ring in wood.rings {
    pen.rect(bends[i] - F64(ring.left.gone), -i - 1, ring.width(), 1)
  }

  pen.fill()
}
