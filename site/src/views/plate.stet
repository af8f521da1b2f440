// The map: a canvas that the GPU draws, with the countries' names over it.
import browser
import gpu
import graphics
import shading { vec2 }
import ../desk
import ../draw/flock { Flock }
import ../draw/painter { Painter }
import ../draw/scene { Scene }
import ../rules/letters { ticks_per_second }
import ../words
import ./labels { Labels }

const tick_seconds = 1.0 / F64(ticks_per_second)

var screen: HTMLCanvasElement? = none
var has_gpu: Bool? = none

// A browser may take its GPU away, as after a long sleep, and then have none for a while.
task find_gpu {
  loop {
    @has_gpu = await gpu.start()
    if @has_gpu == true {
      await gpu.lost()
      @has_gpu = none
    }

    await sleep(2s)
  }
}

task play {
  run while @has_gpu == true and @screen is some(canvas)

  var painter = Painter(), flock = Flock()
  var last_frame = await Window.next_frame(), unspent = tick_seconds / 4.0
  loop {
    now = await Window.next_frame()

    // Ticks are all the same length. A hidden tab gets no frames, so the gap is limited.
    seconds = min((now - last_frame) / 1000.0, 0.25)
    (last_frame, unspent) = (now, unspent + seconds)
    while unspent >= tick_seconds {
      desk.step()
      unspent -= tick_seconds
    }

    flock.follow(desk.world, F32(seconds))
    graphics.resize_to_display(canvas)
    desk.resize(vec2(F32(max(canvas.client_width, 1)), F32(max(canvas.client_height, 1))))
    scene = Scene.of(desk.world, flock, desk.hovered, desk.draft)
    painter.draw(canvas, scene, desk.lens.camera())
  }
}

pub view Plate() {
  <div class="plate">
    <canvas
      role="img"
      aria-label="A map of invented countries, with stamps streaming between their post offices."
      class.pointing={desk.hovered != :nothing}
      on.mount={@screen = element}
      on.pointerdown={desk.press(event)}
      on.pointermove={desk.move(event)}
      on.pointerup={desk.lift(event)}
      on.pointercancel={desk.cancel(event)}
      on.pointerleave={desk.let_go()}
    ></canvas>
    if @has_gpu == true { <Labels/> }
    if words.hint(desk.world, desk.hovered, desk.draft) is some(hint) { <p class="hint">{hint}</p> }
    if @has_gpu == false { <p class="no-gpu">"This page needs WebGPU."</p> }
  </div>
}
