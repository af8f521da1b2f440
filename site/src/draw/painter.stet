// Draws the world on a canvas, from the bottom layer to the top.
import browser
import gpu
import graphics { Frame, RenderPass, Texture }
import shading { Camera2d, transparent }
import ../lens { Lens }
import ../map/land { Land }
import ../rules/treaties { office_count }
import ../world { World }
import ./chart
import ./flock { Flock }
import ./inks
import ./ribbons { Ribbon }
import ./seals { Seal }
import ./stamps { Stamp }

// All that the chart's picture depends on.
data Sheet { land: Land, camera: Camera2d, width: graphics.Extent, height: graphics.Extent }

// The chart is slow to paint and seldom changes, so it's kept from frame to frame.
pub type Painter { kept: (Sheet, Texture)? = none }

pub fn Painter.new() -> Painter { Painter {} }

pub fn Painter.draw(edit self, canvas: HTMLCanvasElement, world: World, flock: Flock, lens: Lens) {
  frame = Frame.new(canvas)
  camera = lens.camera()
  pixel_width = camera.size.x / F32(frame.width)
  map = @chart(Sheet { land: world.atlas.land, camera, width: frame.width, height: frame.height })
  frame.render_to_screen(inks.paper, (edit pass) => {
    pass.camera = camera
    pass.fill(pixel => map.load(pixel.column(), pixel.row()).rgb())
    draw_ribbons(edit pass, world, pixel_width)
    draw_stamps(edit pass, flock.stamps(), world.seconds(), pixel_width)
    draw_seals(edit pass, world, pixel_width)
  })
}

fn draw_ribbons(edit pass: RenderPass, world: World, pixel_width: F32) {
  time = world.seconds()
  ribbons = world.post.treaties.list().map(treaty => Ribbon.of(treaty, world.atlas))
  pass.draw_quads(
    gpu.Buffer.of(ribbons),
    :premultiplied,
    ribbon => ribbon.quad(),
    (pixel, ribbon) => ribbon.color_at(pixel.position_2d(), time, pixel_width),
  )
}

fn draw_stamps(edit pass: RenderPass, stamps: [Stamp], time: F32, pixel_width: F32) {
  pass.draw_quads(
    gpu.Buffer.of(stamps),
    :premultiplied,
    stamp => stamp.quad(),
    (pixel, stamp) => stamp.color_at(pixel.position_2d(), time, pixel_width),
  )
}

fn draw_seals(edit pass: RenderPass, world: World, pixel_width: F32) {
  seals = List.filled_by(office_count, office => Seal { office, center: world.atlas.place(office) })
  pass.draw_quads(
    gpu.Buffer.of(seals),
    :premultiplied,
    seal => seal.quad(),
    (pixel, seal) => seal.color_at(pixel.position_2d(), pixel_width),
  )
}

fn Painter.chart(edit self, sheet: Sheet) -> Texture {
  if @kept is some((painted, texture)) and painted == sheet { return texture }
  texture = graphics.create_texture_by_drawing(
    sheet.width,
    sheet.height,
    transparent,
    sampler: graphics.Sampler { mipmaps: false },
    draw: (edit pass) => paint_chart(edit pass, sheet),
  )

  @kept = (sheet, texture)
  texture
}

fn paint_chart(edit pass: RenderPass, sheet: Sheet) {
  (land, pixel_width) = (sheet.land, sheet.camera.size.x / F32(sheet.width))
  pass.camera = sheet.camera
  pass.fill(pixel => chart.color_at(land, pixel, pixel_width))
}
