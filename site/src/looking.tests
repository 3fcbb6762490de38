// Helpers for tests that open the page on a GPU, and look at what it draws.
import shading { Vec2, direction, vec2 }
import test_tabs { BrowserTab, TestColor, becomes_true, css, open_blank_tab, wait }

with test_tabs

// The canvas is 576 by 360, so the sheet is 48 by 30 metres, at 12 pixels to the metre.
pub fn open_steppe(pixel_ratio: F64 = 1.0) -> BrowserTab { open_window(576, 570, pixel_ratio) }

// The canvas is 390 by 660, so the sheet is 30 by about 51 metres, at 13 pixels to the metre.
pub fn open_phone() -> BrowserTab { open_window(390, 870, 1.0) }

// The camp is half a second old when this returns.
pub fn open_window(
  width: Int,
  height: Int,
  pixel_ratio: F64,
  has_touch_screen: Bool = false,
) -> BrowserTab {
  tab = open_blank_tab()
  if has_touch_screen { tab.add_touch_screen() }
  tab.add_gpu()
  tab.resize(width, height, pixel_ratio: pixel_ratio)
  tab.set_frame_rate(4)
  tab.visit("/")
  wait(600ms)
  tab
}

// A place every two metres, over all of the sheet but its bare margin.
pub fn places_all_over() -> List<Vec2> {
  List.filled_by(23 * 14, k => vec2(F32(k % 23) * 2 - 22, F32(k / 23) * 2 - 13))
}

pub fn skip_to_the_rain(tab: BrowserTab) {
  tab.click("Skip to the rain")
  expect becomes_true(10s, () => tab.is_visible("Here comes the rain"))
}

pub fn pixel_of(at: Vec2) -> (F64, F64) { (F64(at.x) * 12 + 288, F64(at.y) * 12 + 180) }

pub fn colour_at(tab: BrowserTab, at: Vec2) -> TestColor {
  (x, y) = pixel_of(at)
  tab.color_at(css("canvas"), x, y)
}

// The colours at 40 points that are spread over a disc.
pub fn colours_near(tab: BrowserTab, at: Vec2, radius: F32) -> List<TestColor> {
  List.filled_by(
    40,
    k => colour_at(tab, at + direction(F32(k) * 2.4) * (radius * (F32(k) / 40).sqrt())),
  )
}

// The colour of each pixel on a line.
pub fn colours_along(tab: BrowserTab, from: Vec2, to: Vec2) -> List<TestColor> {
  count = ((to - from).length() * 12).to_int_clamped(1, 1000)
  List.filled_by(count, k => colour_at(tab, from.mix(to, F32(k) / F32(count))))
}

// A whole sheet, as it ought to lie in a window of any shape. `scale` is in pixels to the metre.
pub data Sight { tab: BrowserTab, middle: Vec2, scale: F32 }

pub fn Sight.new(tab: BrowserTab, sheet_size: Vec2) -> Sight {
  box = tab.bounding_box(css("canvas"))
  size = vec2(F32(box.width), F32(box.height))
  Sight { tab, middle: size / 2, scale: min(size.x / sheet_size.x, size.y / sheet_size.y) }
}

pub fn Sight.pixel_of(self, at: Vec2) -> (F64, F64) {
  pixel = @middle + at * @scale
  (F64(pixel.x), F64(pixel.y))
}

pub fn Sight.colour_at(self, at: Vec2) -> TestColor {
  (x, y) = @pixel_of(at)
  @tab.color_at(css("canvas"), x, y)
}

// How many pixels of a rectangle have a colour.
pub fn Sight.count(self, middle: Vec2, size: Vec2, hex: Int) -> Int {
  (columns, rows) = ((size.x * @scale).to_int_clamped(), (size.y * @scale).to_int_clamped())
  List
    .filled_by(
      columns * rows,
      k => middle - size / 2 + vec2(F32(k % columns), F32(k / columns)) / @scale,
    )
    .count(at => is_like(@colour_at(at), hex, slack: 14))
}

pub fn Sight.drag(self, from: Vec2, to: Vec2) {
  @tab.point_at(css("canvas"), @pixel_of(from).0, @pixel_of(from).1)
  @tab.pointer_down()
  @tab.point_at(css("canvas"), @pixel_of(to).0, @pixel_of(to).1)
  @tab.pointer_up()
}

pub fn difference(a: TestColor, b: TestColor) -> Int {
  (a.r - b.r).abs() + (a.g - b.g).abs() + (a.b - b.b).abs()
}

pub fn is_like(colour: TestColor, hex: Int, slack: Int = 24) -> Bool {
  (colour.r - (hex >> 16)).abs() <= slack
    and (colour.g - ((hex >> 8) & 255)).abs() <= slack
    and (colour.b - (hex & 255)).abs() <= slack
}

pub fn shows(colours: [TestColor], hex: Int, slack: Int = 24) -> Bool {
  colours.any(colour => is_like(colour, hex, slack: slack))
}

pub fn vividness(colour: TestColor) -> Int {
  max(max(colour.r, colour.g), colour.b) - min(min(colour.r, colour.g), colour.b)
}

// Only the last half second is drawn, which is quicker. Any marks that are made before it are lost.
pub fn wait_unseen(tab: BrowserTab, time: Duration) {
  tab.set_gpu_drawing(false)
  wait(time - 500ms)
  tab.set_gpu_drawing(true)
  wait(500ms)
}

pub fn drag(tab: BrowserTab, from: Vec2, to: Vec2) {
  tab.point_at(css("canvas"), pixel_of(from).0, pixel_of(from).1)
  tab.pointer_down()
  tab.point_at(css("canvas"), pixel_of(to).0, pixel_of(to).1)
  wait(250ms)
  tab.pointer_up()
}

pub fn tap(tab: BrowserTab, at: Vec2) {
  tab.point_at(css("canvas"), pixel_of(at).0, pixel_of(at).1)
  tab.pointer_down()
  tab.pointer_up()
  wait(250ms)
}

// Returns the file that the viewer is given.
pub fn save(tab: BrowserTab) -> List<u8> {
  count = tab.downloads().size
  tab.click("Save the picture")
  expect becomes_true(5s, () => tab.downloads().size > count)
  tab.downloads()[count].body
}

pub fn wait_until_painted(tab: BrowserTab) {
  expect becomes_true(10s, () => tab.is_enabled("Save the picture"))
}

pub fn slide_to(tab: BrowserTab, second: Int) {
  tab.type("The day", "{second}")
  wait_until_painted(tab)
}

// The time that's shown, and the time at the slider's end.
pub fn times(tab: BrowserTab) -> Text { tab.texts(css(".time"))[0] }

// Hurries on until the paper is dry and the family has gone, and pauses there.
pub fn finish_the_day(tab: BrowserTab) {
  tab.click("8×")
  loop {
    before = times(tab)
    wait(500ms)
    if times(tab) == before { break }
  }

  tab.click("Pause")
  expect tab.is_visible("The rain has passed")
}

// The waits keep these from being taken for a double click.
pub fn ask_and_answer(tab: BrowserTab, button: Str, answer: Str) {
  tab.click(button)
  wait(750ms)
  tab.click(answer)
  wait(750ms)
  wait_until_painted(tab)
}
