// The loop that gives the page its ticks, and draws each frame. Without a GPU, no time passes.
import browser
import graphics
import shading { vec2 }
import ./desk
import ./display
import ./draw/arcs { ArcLayout, News }
import ./draw/flock { Flock }
import ./draw/painter { Painter }
import ./draw/scene { Scene, Viewer }
import ./pointer
import ./reading
import ./rules/letters { ticks_per_second }
import ./sieve

const tick_seconds = 1.0 / F64(ticks_per_second)

var screen: HTMLCanvasElement? = none
live page = desk.world.page

// A stop keeps its arcs even if the switch has gone off since.
live is_stepping = desk.pace.stops_for_news or desk.pace.pause is some(:stop(_))

// The arcs are placed again only when their layout changes.
live arc_layout = if @is_stepping {
  labels = pointer.labels.shown(desk.world.post.held_by_office())
  some(ArcLayout(desk.world, labels, pointer.lens.scale()))
} else {
  none
}

live news = if @arc_layout is some(layout) { News.stepping(layout.place()) } else { News.running }

pub fn draw_on(canvas: HTMLCanvasElement) { @screen = canvas }

task play {
  run while display.has_map and @screen is some(canvas)
  restart on @page

  var painter = Painter(), flock = Flock()
  var last_frame = await Window.next_frame(), unspent = tick_seconds / 4.0
  loop {
    now = await Window.next_frame()

    // Ticks are all the same length. A hidden tab gets no frames, so the gap is limited.
    seconds = min((now - last_frame) / 1000.0, 0.25)
    (last_frame, unspent) = (now, unspent + seconds)
    while unspent >= tick_seconds {
      desk.step()
      unspent -= tick_seconds
    }

    graphics.resize_to_display(canvas)
    pointer.resize(vec2(F32(max(canvas.client_width, 1)), F32(max(canvas.client_height, 1))))
    world = desk.world
    flock.follow(world, F32(seconds))
    painter.draw(canvas, Scene.of(world, flock, viewer()), pointer.lens.camera())
  }
}

fn viewer() -> Viewer {
  Viewer {
    hovered: pointer.hovered,
    draft: pointer.draft,
    open: reading.office,
    traced: reading.traced?.path else [],
    only_followed: sieve.is_on,
    news: @news,
  }
}
