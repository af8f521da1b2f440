// Draws a scene on a canvas, from the bottom layer to the top.
import browser
import gpu
import graphics { Frame, RenderPass, Texture }
import shading { Camera2d }
import ../map/land { Land }
import ./chart
import ./inks
import ./scene { Scene }

// All that the chart's picture depends on.
data Sheet { land: Land, camera: Camera2d, width: graphics.Extent, height: graphics.Extent }

// The chart is slow to paint and seldom changes, so it's kept from frame to frame.
pub type Painter { kept: (Sheet, Texture)? = none }

pub fn Painter.new() -> Painter { Painter {} }

pub fn Painter.draw(edit self, canvas: HTMLCanvasElement, scene: Scene, camera: Camera2d) {
  frame = Frame.new(canvas)
  pixel_width = camera.size.x / F32(frame.width)
  map = @chart(Sheet { land: scene.land, camera, width: frame.width, height: frame.height })
  frame.render_to_screen(inks.paper, (edit pass) => {
    pass.camera = camera
    is_cut_off = scene.is_cut_off
    pass.fill(pixel => {
      chart.shaded(
        map.load(pixel.column(), pixel.row()),
        is_cut_off,
        pixel.position_2d(),
        pixel_width,
      )
    })

    draw_scene(edit pass, scene, pixel_width)
  })
}

fn draw_scene(edit pass: RenderPass, scene: Scene, pixel_width: F32) {
  time = scene.time
  pass.draw_quads(
    gpu.Buffer.of(scene.highlights),
    :alpha,
    highlight => highlight.quad(),
    (pixel, highlight) => highlight.color_at(pixel.position_2d(), pixel_width),
  )
  pass.draw_quads(
    gpu.Buffer.of(scene.ribbons),
    :premultiplied,
    ribbon => ribbon.quad(),
    (pixel, ribbon) => ribbon.color_at(pixel.position_2d(), time, pixel_width),
  )
  pass.draw_quads(
    gpu.Buffer.of(scene.stamps),
    :premultiplied,
    stamp => stamp.quad(),
    (pixel, stamp) => stamp.color_at(pixel.position_2d(), time, pixel_width),
  )
  pass.draw_quads(
    gpu.Buffer.of(scene.traces),
    :premultiplied,
    trace => trace.quad(),
    (pixel, trace) => trace.color_at(pixel.position_2d(), time, pixel_width),
  )
  pass.draw_quads(
    gpu.Buffer.of(scene.signals),
    :premultiplied,
    signal => signal.quad(),
    (pixel, signal) => signal.color_at(pixel.position_2d(), pixel_width),
  )
  pass.draw_quads(
    gpu.Buffer.of(scene.seals),
    :premultiplied,
    seal => seal.quad(),
    (pixel, seal) => seal.color_at(pixel.position_2d(), pixel_width),
  )
  pass.draw_quads(
    gpu.Buffer.of(scene.markers),
    :premultiplied,
    marker => marker.quad(),
    (pixel, marker) => marker.color_at(pixel.position_2d(), pixel_width),
  )
}

fn Painter.chart(edit self, sheet: Sheet) -> Texture {
  if @kept is some((painted, texture)) and painted == sheet { return texture }
  texture = @texture_for(sheet)
  texture.redraw(none, (edit pass) => paint_chart(edit pass, sheet))
  @kept = (sheet, texture)
  texture
}

// Each frame of a zoom paints the chart again, so the old picture's memory is used if it fits.
fn Painter.texture_for(self, sheet: Sheet) -> Texture {
  if @kept is some((_, kept)) and (kept.width, kept.height) == (sheet.width, sheet.height) {
    return kept
  }

  graphics.create_writable_texture(sheet.width, sheet.height)
}

fn paint_chart(edit pass: RenderPass, sheet: Sheet) {
  (land, pixel_width) = (sheet.land, sheet.camera.size.x / F32(sheet.width))
  pass.camera = sheet.camera
  pass.fill_with_alpha(:replace, pixel => chart.color_at(land, pixel, pixel_width))
}
