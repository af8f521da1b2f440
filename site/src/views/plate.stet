// The map: a canvas that the GPU draws, with the countries' names over it.
import browser
import gpu
import graphics
import shading { vec2 }
import extra/gestures
import extra/zoomable/buttons
import ../desk
import ../draw/flock { Flock }
import ../draw/painter { Painter }
import ../draw/perches { Plan }
import ../draw/scene { Scene }
import ../lens { most_zoom }
import ../pointer
import ../reading
import ../rules/letters { ticks_per_second }
import ../sieve
import ../words
import ./labels { Labels }

const tick_seconds = 1.0 / F64(ticks_per_second)

var screen: HTMLCanvasElement? = none
var has_gpu: Bool? = none
live page = desk.world.page

// The news stands clear of the seals at a stop, and goes on from there to the next one.
live plan = if desk.pace.stops_for_news or desk.pace.pause is some(:stop(_)) {
  labels = pointer.labels.shown(desk.world.post.held_by_office())
  some(Plan(desk.world, labels, pointer.lens.scale()))
} else {
  none
}

live perched = @plan?.perches()

// A browser may take its GPU away, as after a long sleep, and then have none for a while.
task find_gpu {
  loop {
    @has_gpu = await gpu.start()
    if @has_gpu == true {
      pointer.set_has_map(true)
      await gpu.lost()
      pointer.set_has_map(false)
      @has_gpu = none
    }

    await sleep(2s)
  }
}

task play {
  run while @has_gpu == true and @screen is some(canvas)
  restart on @page

  var painter = Painter(), flock = Flock()
  var last_frame = await Window.next_frame(), unspent = tick_seconds / 4.0
  loop {
    now = await Window.next_frame()

    // Ticks are all the same length. A hidden tab gets no frames, so the gap is limited.
    seconds = min((now - last_frame) / 1000.0, 0.25)
    (last_frame, unspent) = (now, unspent + seconds)
    while unspent >= tick_seconds {
      desk.step()
      unspent -= tick_seconds
    }

    graphics.resize_to_display(canvas)
    pointer.resize(vec2(F32(max(canvas.client_width, 1)), F32(max(canvas.client_height, 1))))
    world = desk.world
    flock.follow(world, F32(seconds))
    scene = Scene.of(
      world,
      flock,
      pointer.hovered,
      pointer.draft,
      open: reading.office,
      traced: reading.traced?.path else [],
      only_followed: sieve.is_on,
      perches: @perched,
    )
    painter.draw(canvas, scene, pointer.lens.camera())
  }
}

pub view Plate() {
  <div class="plate">
    <canvas
      role="img"
      tabindex="0"
      aria-label="A map of invented countries, with stamps streaming between their post offices."
      class.pointing={pointer.hovered != :nothing}
      on.mount={@screen = element}
      on.pointerdown={pointer.press(event)}
      on.pointermove={pointer.move(event)}
      on.pointerup={pointer.lift(event)}
      // A tap may scroll a book under the finger, and the click that follows would land on that.
      on.touchend={event.prevent_default()}
      on.pointercancel={pointer.cancel(event)}
      on.pointerleave={pointer.let_go()}
      on.keydown={pointer.press_key(event)}
      on.wheel.prevent={pointer.move_lens(gestures.wheel(event, always_zooms: true))}
    ></canvas>
    if @has_gpu == true {
      <Labels/>
      <buttons.Buttons
        can_zoom_in={pointer.lens.zoom < most_zoom}
        can_zoom_out={pointer.lens.zoom > 1}
        on.zoom={pointer.zoom(value)}
      />
    }
    if words.hint(desk.world, pointer.hovered, pointer.draft) is some(hint) {
      <p class="hint">{hint}</p>
    }
    if @has_gpu == false { <p class="no-gpu">"This page needs WebGPU."</p> }
  </div>
}
