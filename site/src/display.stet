// Whether the browser has a GPU to draw the map with.
import gpu

// It's `awaited` as the page opens, and just after it's lost. It's `missing` only once the browser
// has been asked and has none, so that the page doesn't complain too soon.
type Gpu = awaited | ready | missing

var status = Gpu.awaited
pub live has_map = @status == :ready
pub live is_gpu_missing = @status == :missing

// A browser may take its GPU away, as after a long sleep, and then have none for a while.
task find_gpu {
  loop {
    @status = if await gpu.start() { :ready } else { :missing }
    if @status == :ready {
      await gpu.lost()
      @status = :awaited
    }

    await sleep(2s)
  }
}
