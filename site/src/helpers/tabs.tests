// Opens the page in a tab that has a GPU. A test that needs none calls `open_tab`.
import test_tabs { BrowserTab, open_blank_tab, wait }

// It hasn't visited the page yet. The GPU is software, and slow, so there are few frames.
pub fn tab_with_gpu(width: Int = 1100, height: Int = 640, browser: Str = "tab") -> BrowserTab {
  tab = open_blank_tab(browser: browser)
  tab.add_gpu()
  tab.resize(width, height)
  tab.set_frame_rate(10)
  tab
}

// For a test that looks at the picture, which is drawn again only by `develop`.
pub fn open_album(width: Int = 1100, height: Int = 640) -> BrowserTab {
  tab = tab_with_gpu(width, height)
  tab.visit("/")
  develop(tab)
  tab
}

// For a test that needs the page's time to pass, and never looks at its picture.
pub fn open_undrawn(
  width: Int = 1100,
  height: Int = 640,
  has_touch_screen: Bool = false,
) -> BrowserTab {
  tab = tab_with_gpu(width, height)
  if has_touch_screen { tab.add_touch_screen() }
  tab.set_frame_rate(4)
  tab.set_gpu_drawing(false)
  tab.visit("/")
  tab
}

// Draws two frames, for a test that's about to look.
pub fn develop(tab: BrowserTab) {
  tab.set_gpu_drawing(true)
  wait(200ms)
  tab.set_gpu_drawing(false)
}
