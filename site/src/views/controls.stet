// The controls at the foot of the margin.
import ../desk

pub view Controls() {
  <section class="controls" aria-label="Controls">
    <label>
      <input
        type="checkbox"
        role="switch"
        checked={desk.world.has_diplomats}
        on.change={desk.set_diplomats(checked)}
      />
      "Let the diplomats meddle"
    </label>
  </section>
}
