// Helpers that open the page on a GPU, let time pass, and work the bar.
import test_tabs { BrowserTab, becomes_true, css, open_blank_tab, wait }

with test_tabs

// The canvas is 576 by 360, so the sheet is 48 by 30 metres, at 12 pixels to the metre.
pub fn open_steppe(pixel_ratio: F64 = 1.0) -> BrowserTab { open_window(576, 570, pixel_ratio) }

// The canvas is 390 by 660, so the sheet is 30 by about 51 metres, at 13 pixels to the metre.
pub fn open_phone() -> BrowserTab { open_window(390, 870, 1.0) }

// The camp is half a second old when this returns.
pub fn open_window(
  width: Int,
  height: Int,
  pixel_ratio: F64,
  has_touch_screen: Bool = false,
) -> BrowserTab {
  tab = open_blank_tab()
  if has_touch_screen { tab.add_touch_screen() }
  tab.add_gpu()
  tab.resize(width, height, pixel_ratio: pixel_ratio)
  tab.set_frame_rate(4)
  tab.visit("/")
  wait(600ms)
  tab
}

// The first camp in a window 800 high, left alone until it's paused. Its strokes so far aren't
// drawn.
pub fn paused_at(second: Int, width: Int = 1200) -> BrowserTab {
  tab = open_window(width, 800, 1.0)
  tab.set_gpu_drawing(false)
  wait(400ms)
  tab.click("8×")
  wait(250ms * ((second - 1) / 2))
  tab.click("1×")
  wait(1s * ((second - 1) % 2))
  tab.click("Pause")
  expect tab.value("The day") == "{second}"
  tab
}

pub fn skip_to_the_rain(tab: BrowserTab) {
  tab.click("Skip to the rain")
  expect becomes_true(10s, () => tab.is_visible("Here comes the rain"))
}

// Only the last half second is drawn, which is quicker. Any marks that are made before it are lost.
pub fn wait_unseen(tab: BrowserTab, time: Duration) {
  tab.set_gpu_drawing(false)
  wait(time - 500ms)
  tab.set_gpu_drawing(true)
  wait(500ms)
}

// Returns the file that the viewer is given.
pub fn save(tab: BrowserTab) -> List<u8> {
  count = tab.downloads().size
  tab.click("Save the picture")
  expect becomes_true(5s, () => tab.downloads().size > count)
  tab.downloads()[count].body
}

pub fn wait_until_painted(tab: BrowserTab) {
  expect becomes_true(10s, () => tab.is_enabled("Save the picture"))
}

pub fn slide_to(tab: BrowserTab, second: Int) {
  tab.type("The day", "{second}")
  wait_until_painted(tab)
}

// The time that's shown, and the time at the slider's end.
pub fn times(tab: BrowserTab) -> Text { tab.texts(css(".time"))[0] }

pub fn is_paused(tab: BrowserTab) -> Bool { tab.attribute("Pause", "aria-pressed") == "true" }

// Hurries on until the paper is dry and the family has gone, and pauses there.
pub fn finish_the_day(tab: BrowserTab) {
  tab.click("8×")
  loop {
    before = times(tab)
    wait(500ms)
    if times(tab) == before { break }
  }

  tab.click("Pause")
  expect tab.is_visible("The rain has passed")
}

// The waits keep these from being taken for a double click.
pub fn ask_and_answer(tab: BrowserTab, button: Str, answer: Str) {
  tab.click(button)
  wait(750ms)
  tab.click(answer)
  wait(750ms)
  wait_until_painted(tab)
}
