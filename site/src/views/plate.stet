// The map: a canvas that the GPU draws, with the countries' names over it.
import browser
import extra/zoomable/buttons
import ../desk
import ../display
import ../frames
import ../lens { most_zoom }
import ../pointer
import ../presses { GuardedMap }
import ../words
import ./labels { Labels }

pub view Plate() {
  <div class="plate">
    <GuardedMap
      role="img"
      tabindex="0"
      aria-label="A map of invented countries, with stamps streaming between their post offices."
      class.pointing={pointer.hovered != :nothing}
      on.mount={frames.draw_on(element)}
    />
    if display.has_map {
      <Labels/>
      <buttons.Buttons
        can_zoom_in={pointer.lens.zoom < most_zoom}
        can_zoom_out={pointer.lens.zoom > 1}
        on.zoom={pointer.zoom(value)}
      />
    }
    if words.hint(desk.world, pointer.hovered, pointer.draft) is some(hint) {
      <p class="hint">{hint}</p>
    }
    if display.is_gpu_missing { <p class="no-gpu">"This page needs WebGPU."</p> }
  </div>
}
