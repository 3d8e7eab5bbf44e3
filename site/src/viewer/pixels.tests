// Looks at what the GPU draws in the two pictures.
import shading { Vec2 }
import test_tabs { BrowserTab, TestColor, css, open_blank_tab, wait }
import ../comparison { Twin }

// The GPU is drawn in software, so it only draws when a test asks to look.
pub fn open_with_gpu() -> BrowserTab {
  tab = open_blank_tab()
  tab.add_gpu()
  tab.resize(1000, 640)
  tab.set_frame_rate(10)
  tab.set_gpu_drawing(false)
  tab.visit("/")
  wait(200ms)
  tab
}

// Draws a single frame.
pub fn draw(tab: BrowserTab) {
  tab.set_gpu_drawing(true)
  wait(100ms)
  tab.set_gpu_drawing(false)
}

pub fn canvas(twin: Twin) -> Text { css(".{twin.name} canvas") }

// Where a point of the city is in a picture, when the whole city is in view.
pub fn pixel_of(tab: BrowserTab, twin: Twin, at: Vec2) -> (F64, F64) {
  box = tab.bounding_box(canvas(twin))
  scale = min(box.width, box.height) / 332.0
  (box.width / 2.0 + F64(at.x) * scale, box.height / 2.0 + F64(at.y) * scale)
}

pub fn color_at(tab: BrowserTab, twin: Twin, at: Vec2) -> TestColor {
  (x, y) = pixel_of(tab, twin, at)
  tab.color_at(canvas(twin), x, y)
}

// The brightest pixel of a patch that's about five units across.
pub fn brightest_near(tab: BrowserTab, twin: Twin, at: Vec2) -> TestColor {
  (x, y) = pixel_of(tab, twin, at)
  colors =
    List.filled_by(49, k => tab.color_at(canvas(twin), x + F64(k % 7 - 3), y + F64(k / 7 - 3)))
  colors.max_by(color => color.r + color.g + color.b) else panic("the patch is empty")
}
