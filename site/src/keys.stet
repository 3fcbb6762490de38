// Turns the keyboard into wishes. The arrows steer a ring over the picture, as a mouse does its
// pointer, and Space or Enter is its button.
import shading { Vec2, clamp, vec2 }
import ./day { Wish }
import ./lens { Slide }

// A step is less than a cart is high, on any sheet.
const steps_across: F32 = 40
const zoom_step: F32 = 1.25

type Button = up | pressed | dragged

// `steps` says where the ring is, from the top left corner.
pub type Keys { steps: Vec2 = vec2(steps_across / 2, steps_across / 2), button: Button = :up }

pub fn Keys.new() -> Keys { Keys {} }

// It runs from (0, 0) to (1, 1) across the canvas.
pub fn Keys.ring(self) -> Vec2 { @steps / steps_across }

// It's none for a key that's left to the browser.
pub fn Keys.press(edit self, event: KeyEvent) -> List<Wish>? {
  if event.ctrl or event.meta or event.alt { return none }
  match event.key {
    "ArrowLeft" => @step(vec2(-1, 0))
    "ArrowRight" => @step(vec2(1, 0))
    "ArrowUp" => @step(vec2(0, -1))
    "ArrowDown" => @step(vec2(0, 1))
    "+" | "=" => @zoom(zoom_step)
    "-" => @zoom(1 / zoom_step)
    " " | "Enter" => @take_hold()
    else => none
  }
}

pub fn Keys.release(edit self, event: KeyEvent) -> List<Wish> {
  // The Tab that brings the ring into sight is released here, and the mouse may have been
  // elsewhere.
  if @button == :up and event.key == "Tab" { return [:point(@ring())] }
  if @button == :up or event.key is not " " | "Enter" { return [] }
  [:lift(replace(edit @button, :up) == :pressed)]
}

// A key that's released after the focus has gone is never heard.
pub fn Keys.lose_focus(edit self) -> List<Wish> {
  if replace(edit @button, :up) == :up { [] } else { [:lift(false)] }
}

fn Keys.take_hold(edit self) -> List<Wish> {
  if @button != :up { return [] }
  @button = :pressed
  [:press(@ring())]
}

fn Keys.step(edit self, way: Vec2) -> List<Wish> {
  from = @ring()
  @steps = (@steps + way).map(steps => clamp(steps, 0, steps_across))
  if @button == :up { return [:point(@ring())] }
  @button = :dragged
  [:slide(Slide { at: @ring(), by: @ring() - from, scale: 1 }), :point(@ring())]
}

fn Keys.zoom(self, scale: F32) -> List<Wish> {
  [:slide(Slide { at: @ring(), by: Vec2.zero(), scale })]
}
