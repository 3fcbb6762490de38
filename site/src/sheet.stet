// The patch of steppe that the paper shows. Places are in metres from the middle of the yurt, with
// x running east and y south. A bearing is an angle from the east, so it grows clockwise.
import math { pi, tau }
import shading { Camera2d, Vec2, clamp, direction, modulo, vec2 }

pub const home_radius: F32 = 3.2

// A yurt's door faces south.
pub const door_bearing: F32 = pi / 2

const short_side: F32 = 30

pub data Sheet { size: Vec2 }

// A sheet in the shape of a window, whose `aspect` is its width over its height.
pub fn Sheet.new(aspect: F32) -> Sheet {
  shape = clamp(aspect, 0.5, 2)
  Sheet { size: vec2(max(shape, 1), max(1 / shape, 1)) * short_side }
}

pub fn Sheet.camera(self) -> Camera2d { Camera2d { top_left: @size * -0.5, size: @size } }

// The closest view that shows the whole sheet in a window of this aspect.
pub fn Sheet.fitted_to(self, aspect: F32) -> Camera2d {
  size = vec2(aspect, 1) * max(@size.y, @size.x / aspect)
  Camera2d { top_left: size * -0.5, size }
}

pub fn Sheet.uv(self, at: Vec2) -> Vec2 { at / @size + 0.5 }

// How far a place is from the nearest edge. It's negative off the sheet.
pub fn Sheet.depth_of(self, at: Vec2) -> F32 {
  room = @size / 2 - at.abs()
  min(room.x, room.y)
}

// How far one can go on a bearing before coming within `margin` of the edge.
pub fn Sheet.reach(self, bearing: F32, margin: F32) -> F32 {
  1 / (direction(bearing) / (@size / 2 - margin)).max_abs_component()
}

pub fn bearing_of(at: Vec2) -> F32 { at.y.atan2(at.x) }

// The shorter turn from one bearing to another, which is positive if it's clockwise.
pub fn turn_between(from: F32, to: F32) -> F32 { modulo(to - from + pi, tau) - pi }
