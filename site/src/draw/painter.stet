// Draws the world on a canvas, from the bottom layer to the top.
import browser
import graphics { Frame, RenderPass, Texture }
import shading { Camera2d, transparent }
import ../lens { Lens }
import ../map/land { Land }
import ../world { World }
import ./chart
import ./inks

// All that the chart's picture depends on.
data Sheet { land: Land, camera: Camera2d, width: graphics.Extent, height: graphics.Extent }

// The chart is slow to paint and seldom changes, so it's kept from frame to frame.
pub type Painter { kept: (Sheet, Texture)? = none }

pub fn Painter.new() -> Painter { Painter {} }

pub fn Painter.draw(edit self, canvas: HTMLCanvasElement, world: World, lens: Lens) {
  frame = Frame.new(canvas)
  camera = lens.camera()
  map = @chart(Sheet { land: world.atlas.land, camera, width: frame.width, height: frame.height })
  frame.render_to_screen(inks.paper, (edit pass) => {
    pass.camera = camera
    pass.fill(pixel => map.load(pixel.column(), pixel.row()).rgb())
  })
}

fn Painter.chart(edit self, sheet: Sheet) -> Texture {
  if @kept is some((painted, texture)) and painted == sheet { return texture }
  texture = graphics.create_texture_by_drawing(
    sheet.width,
    sheet.height,
    transparent,
    sampler: graphics.Sampler { mipmaps: false },
    draw: (edit pass) => paint_chart(edit pass, sheet),
  )

  @kept = (sheet, texture)
  texture
}

fn paint_chart(edit pass: RenderPass, sheet: Sheet) {
  (land, pixel_width) = (sheet.land, sheet.camera.size.x / F32(sheet.width))
  pass.camera = sheet.camera
  pass.fill(pixel => chart.color_at(land, pixel, pixel_width))
}
