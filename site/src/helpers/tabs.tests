// Opens the page in a tab that has a GPU. A test that needs none calls `open_tab`.
import test_tabs { BrowserTab, open_blank_tab, wait }

// The GPU is software, and slow. So there are few frames, and it draws only when a test is about to
// look.
pub fn open_album(width: Int = 1100, height: Int = 640) -> BrowserTab {
  tab = open_blank_tab()
  tab.add_gpu()
  tab.resize(width, height)
  tab.set_frame_rate(10)
  tab.visit("/")
  develop(tab)
  tab
}

// For a test that needs the page's time to pass, and never looks at its picture.
pub fn open_undrawn(width: Int = 1100, height: Int = 640) -> BrowserTab {
  tab = open_blank_tab()
  tab.add_gpu()
  tab.resize(width, height)
  tab.set_frame_rate(4)
  tab.set_gpu_drawing(false)
  tab.visit("/")
  tab
}

pub fn develop(tab: BrowserTab) {
  tab.set_gpu_drawing(true)
  wait(200ms)
  tab.set_gpu_drawing(false)
}
