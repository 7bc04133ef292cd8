// What someone can see of a page without scrolling. These make a test run in Chromium.
import test_tabs { BrowserTab, css }

with test_tabs

pub data Device { width: Int, height: Int }

pub const phone = Device { width: 390, height: 800 }
pub const laptop = Device { width: 1280, height: 720 }

pub fn Device.hold(self, tab: BrowserTab) { tab.resize(@width, @height) }

// Returns the top and the foot of the page's visible part, which a phone has between two bars.
pub fn Device.clear_part(self, tab: BrowserTab) -> (F64, F64) {
  if @width > 768 { return (0.0, F64(@height)) }
  bar = tab.bounding_box(css(".shell > header"))
  (bar.y + bar.height, tab.bounding_box(css(".shell > header nav")).y)
}

// A browser scrolls by whole pixels, so this allows for one.
pub fn Device.shows_all_of(self, tab: BrowserTab, target: Str) -> Bool {
  (top, foot) = @clear_part(tab)
  main = tab.bounding_box(css("main"))
  tab.bounding_boxes(target).all(it => {
    it.x > main.x - 1.0
      and it.x + it.width < F64(@width) + 1.0
      and it.y > top - 1.0
      and it.y + it.height < foot + 1.0
  })
}

pub fn tap_same_spot(tab: BrowserTab) {
  tab.pointer_down()
  tab.pointer_up()
}
