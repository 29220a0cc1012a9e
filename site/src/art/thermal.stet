// The heat view. It dims the scene, and colors every cell by its temperature alone.
import gpu
import graphics { RenderPass }
import shading { Quad, Rgb, Vec2, rgb, saturate, srgb }
import ../rules/hearth { Hearth }
import ./readings { cell_lines }
import ./scene { Scene }

const night = rgb(0.05, 0.07, 0.15)

// The legend in style.css has these same colors.
const at_20 = srgb(0x25306e)
const at_60 = srgb(0x8428a0)
const at_100 = srgb(0xe23c48)
const at_200 = srgb(0xffa01e)
const at_400 = srgb(0xfff8d8)

data Tile { center: Vec2, celsius: F32 }

pub fn draw(edit pass: RenderPass, hearth: Hearth, scene: Scene) {
  pass.fill_with_alpha(:multiply, _ => night.opaque())

  var tiles = List<Tile>()
  hearth.layout.board.each_cell((place, id) => {
    tiles.push(Tile { center: place.center(), celsius: readings.of_cell(hearth, id).celsius })
  })

  pass.draw_quads(
    gpu.Buffer.of(tiles),
    :alpha,
    tile => Quad.square(tile.center, 0.5),
    (pixel, tile) => {
      (color_of(tile.celsius) * (1.0 - cell_lines(pixel.position_2d(), scene.pixel) * 0.5)).opaque()
    },
  )
}

fn color_of(celsius: F32) -> Rgb {
  at_20
    .mix(at_60, saturate((celsius - 20.0) / 40.0))
    .mix(at_100, saturate((celsius - 60.0) / 40.0))
    .mix(at_200, saturate((celsius - 100.0) / 100.0))
    .mix(at_400, saturate((celsius - 200.0) / 200.0))
}
