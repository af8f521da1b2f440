// The loop that gives the page its ticks, and draws each frame. Without a GPU, no time passes.
import browser
import graphics
import shading { vec2 }
import ./desk
import ./display
import ./draw/flock { Flock }
import ./draw/painter { Painter }
import ./draw/perches { Plan }
import ./draw/scene { Scene }
import ./pointer
import ./reading
import ./rules/letters { ticks_per_second }
import ./sieve

const tick_seconds = 1.0 / F64(ticks_per_second)

var screen: HTMLCanvasElement? = none
live page = desk.world.page

// The news stands clear of the seals at a stop, and goes on from there to the next one.
live plan = if desk.pace.stops_for_news or desk.pace.pause is some(:stop(_)) {
  labels = pointer.labels.shown(desk.world.post.held_by_office())
  some(Plan(desk.world, labels, pointer.lens.scale()))
} else {
  none
}

live perched = @plan?.perches()

pub fn draw_on(canvas: HTMLCanvasElement) { @screen = canvas }

task play {
  run while display.has_map and @screen is some(canvas)
  restart on @page

  var painter = Painter(), flock = Flock()
  var last_frame = await Window.next_frame(), unspent = tick_seconds / 4.0
  loop {
    now = await Window.next_frame()

    // Ticks are all the same length. A hidden tab gets no frames, so the gap is limited.
    seconds = min((now - last_frame) / 1000.0, 0.25)
    (last_frame, unspent) = (now, unspent + seconds)
    while unspent >= tick_seconds {
      desk.step()
      unspent -= tick_seconds
    }

    graphics.resize_to_display(canvas)
    pointer.resize(vec2(F32(max(canvas.client_width, 1)), F32(max(canvas.client_height, 1))))
    world = desk.world
    flock.follow(world, F32(seconds))
    scene = Scene.of(
      world,
      flock,
      pointer.hovered,
      pointer.draft,
      open: reading.office,
      traced: reading.traced?.path else [],
      only_followed: sieve.is_on,
      perches: @perched,
    )
    painter.draw(canvas, scene, pointer.lens.camera())
  }
}
