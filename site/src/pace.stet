// Whether the page's time is passing. A pause only puts ticks off, so it changes nothing that
// happens in them.
import ./world { Bulletin, World }

pub type Pause = by_hand | stop(Bulletin)

pub type Pace { pub stops_for_news: Bool = false, pub readonly pause: Pause? = none }

pub fn Pace.new() -> Pace { Pace {} }

// Gives the world a tick, and returns true, unless the page is paused.
pub fn Pace.step(edit self, edit world: World) -> Bool {
  claim result == (old @pause is none) and @stops_for_news == old @stops_for_news
  claim World.step.calls.size == if result { 1 } else { 0 }
  claim if not result {
    @pause == old @pause
      and identical(world.post, old world.post)
      and world.ticks == old world.ticks
  }

  // It stops just if the switch is on, and the tick changed a treaty or a route.
  claim if result {
    (@pause is not none)
      == (@stops_for_news
        and (world.post.treaties != old world.post.treaties
          or world.post.routes != old world.post.routes))
  }

  if @pause is some(pause) {
    if pause is :stop(_) { world.finish_ribbons() }
    return false
  }

  world.step()
  @heed(world.bulletin)
  true
}

// A change of treaties takes time to show, so it ends a pause unless the page stops for its news.
pub fn Pace.heed(edit self, bulletin: Bulletin?) {
  @pause = if @stops_for_news and bulletin is some(news) { :stop(news) } else { none }
}

pub fn Pace.toggle(edit self) {
  @pause = if @pause is none { :by_hand } else { none }
}

pub fn Pace.resume(edit self) { @pause = none }
