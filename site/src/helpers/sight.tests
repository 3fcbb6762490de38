// Helpers that look at the picture, and touch it, by places on the sheet.
import math { tau }
import shading { Vec2, direction, vec2 }
import test_tabs { BrowserTab, TestColor, css, wait }

with test_tabs

// A whole sheet, as it ought to lie in a window of any shape. `size` is in metres, `middle` is in
// pixels, and `scale` is in pixels to the metre.
pub data Sight { tab: BrowserTab, size: Vec2, middle: Vec2, scale: F32 }

// A camp's sheet has the shape that the picture had when it began, and is 30 metres across.
pub fn Sight.new(tab: BrowserTab) -> Sight {
  pixels = pixels_of(tab)
  scale = min(pixels.x, pixels.y) / 30
  Sight { tab, size: pixels / scale, middle: pixels / 2, scale }
}

// The same sheet, once the window has changed.
pub fn Sight.refitted(self) -> Sight {
  pixels = pixels_of(@tab)
  Sight { ..self, middle: pixels / 2, scale: min(pixels.x / @size.x, pixels.y / @size.y) }
}

fn pixels_of(tab: BrowserTab) -> Vec2 {
  box = tab.bounding_box(css("canvas"))
  vec2(F32(box.width), F32(box.height))
}

pub fn Sight.aspect(self) -> F32 { @middle.x / @middle.y }

pub fn Sight.pixel_of(self, at: Vec2) -> (F64, F64) {
  (F64(at.x) * F64(@scale) + F64(@middle.x), F64(at.y) * F64(@scale) + F64(@middle.y))
}

// A place every two metres or so, over all of the sheet but its bare margin.
pub fn Sight.places_all_over(self) -> List<Vec2> {
  inner = @size - 4
  (across, down) = ((inner.x / 2).to_int_clamped(), (inner.y / 2).to_int_clamped())
  step = inner / vec2(F32(across), F32(down))
  List.filled_by(
    (across + 1) * (down + 1),
    k => vec2(F32(k % (across + 1)), F32(k / (across + 1))) * step - inner / 2,
  )
}

pub fn Sight.colour_at(self, at: Vec2) -> TestColor {
  (x, y) = @pixel_of(at)
  @tab.color_at(css("canvas"), x, y)
}

// The colours at 40 points that are spread over a disc.
pub fn Sight.colours_near(self, at: Vec2, radius: F32) -> List<TestColor> {
  List.filled_by(
    40,
    k => @colour_at(at + direction(F32(k) * 2.4) * (radius * (F32(k) / 40).sqrt())),
  )
}

// The colours at 40 points on a circle.
pub fn Sight.colours_round(self, at: Vec2, radius: F32) -> List<TestColor> {
  List.filled_by(40, k => @colour_at(at + direction(F32(k) * tau / 40) * radius))
}

// The colour of each pixel on a line, or else of so many points to the metre.
pub fn Sight.colours_along(self, from: Vec2, to: Vec2, per_metre: F32? = none) -> List<TestColor> {
  count = ((to - from).length() * (per_metre else @scale)).to_int_clamped(1, 1000)
  List.filled_by(count, k => @colour_at(from.mix(to, F32(k) / F32(count))))
}

// How many pixels of a rectangle have a colour.
pub fn Sight.count(self, middle: Vec2, size: Vec2, hex: Int) -> Int {
  (columns, rows) = ((size.x * @scale).to_int_clamped(), (size.y * @scale).to_int_clamped())
  List
    .filled_by(
      columns * rows,
      k => middle - size / 2 + vec2(F32(k % columns), F32(k / columns)) / @scale,
    )
    .count(at => is_like(@colour_at(at), hex, slack: 14))
}

pub fn Sight.point_at(self, at: Vec2) {
  (x, y) = @pixel_of(at)
  @tab.point_at(css("canvas"), x, y)
}

pub fn Sight.finger_down(self, at: Vec2) {
  (x, y) = @pixel_of(at)
  @tab.finger_down(css("canvas"), x, y)
}

// The button stays down for one frame, unless it's to be `held` for some other time.
pub fn Sight.drag(self, from: Vec2, to: Vec2, held: Duration = 250ms) {
  @point_at(from)
  @tab.pointer_down()
  @point_at(to)
  wait(held)
  @tab.pointer_up()
}

pub fn Sight.tap(self, at: Vec2) {
  @point_at(at)
  @tab.pointer_down()
  @tab.pointer_up()
  wait(250ms)
}

pub fn difference(a: TestColor, b: TestColor) -> Int {
  (a.r - b.r).abs() + (a.g - b.g).abs() + (a.b - b.b).abs()
}

pub fn is_like(colour: TestColor, hex: Int, slack: Int = 24) -> Bool {
  (colour.r - (hex >> 16)).abs() <= slack
    and (colour.g - ((hex >> 8) & 255)).abs() <= slack
    and (colour.b - (hex & 255)).abs() <= slack
}

pub fn shows(colours: [TestColor], hex: Int, slack: Int = 24) -> Bool {
  colours.any(colour => is_like(colour, hex, slack: slack))
}

pub fn vividness(colour: TestColor) -> Int {
  max(max(colour.r, colour.g), colour.b) - min(min(colour.r, colour.g), colour.b)
}
