// The controls at the foot of the margin.
import icons { Icon }
import ../desk
import ../pointer
import ../reading

pub view Controls() {
  <section class="controls" aria-label="Controls">
    <label>
      <input
        type="checkbox"
        role="switch"
        checked={desk.world.has_diplomats}
        on.change={desk.set_diplomats(checked)}
      />
      "Let the diplomats meddle"
    </label>
    <label>
      <input
        type="checkbox"
        role="switch"
        checked={desk.pace.stops_for_news}
        on.change={desk.stop_for_news(checked)}
      />
      "Stop for the news"
    </label>
    <button class="pause" on.click={desk.toggle_pause()}>
      if desk.pace.pause is not none {
        <Icon name={icons.play}/>"Resume"
      } else {
        <Icon name={icons.pause}/>"Pause"
      }
    </button>
    <div class="buttons">
      <button disabled={not desk.can_start_over} on.click={desk.start_over()}>"Start over"</button>
      <button disabled={not desk.can_turn_back} on.click={turn(-1)}>"Turn back"</button>
      <button on.click={turn(1)}><Icon name={icons.book_open}/>"Turn the page"</button>
    </div>
  </section>
}

// The view and the open book were of the last page's countries, so neither carries over.
fn turn(pages: Int) {
  desk.turn_to(desk.world.page + pages)
  pointer.show_whole_map()
  reading.close()
}
