// Where the carts can wait.
import math { tau }
import shading { Vec2, clamp, direction, mix, vec2 }
import ./sheet { Sheet, bearing_of }
import ./walker { near_enough }

// A cart leaves the family room to work, and stays far enough in for its camel to be seen.
pub const nearest: F32 = 8
const margin: F32 = 3.6

// The part of the picture that a cart takes up, with its camel and its load or its banner.
pub data Outline { west: F32, east: F32, north: F32, south: F32 }

pub fn Outline.new(at: Vec2, facing: F32) -> Outline {
  (tail, nose) = (at.x - facing * 1.7, at.x + facing * 4.4)
  Outline { west: min(tail, nose), east: max(tail, nose), north: at.y - 2.55, south: at.y + 0.05 }
}

pub fn away_from_home(at: Vec2) -> F32 {
  if at.x < 0 { -1 } else { 1 }
}

// Whether carts that wait at these places are clear of each other, however short each has stopped.
pub fn are_apart(place: Vec2, other: Vec2) -> Bool {
  (a, b) = (Outline(place, away_from_home(place)), Outline(other, away_from_home(other)))
  gap = 2 * near_enough
  a.east + gap <= b.west
    or b.east + gap <= a.west
    or a.south + gap <= b.north
    or b.south + gap <= a.north
}

// The place that's wished for, unless that's too near the home or the edge.
pub fn waiting_place(wish: Vec2, sheet: Sheet) -> Vec2 {
  bearing = bearing_of(wish)
  farthest = Sheet { size: sheet.size - vec2(3.6, 0) }.reach(bearing, margin)
  direction(bearing) * clamp(wish.length(), nearest, farthest)
}

// The same, unless another cart has taken it. The search then goes on in ever wider rings.
pub fn free_place(wish: Vec2, taken: [Vec2; 2], sheet: Sheet) -> Vec2 {
  claim are_apart(result, taken[0]) and are_apart(result, taken[1])

  wanted = waiting_place(wish, sheet)
  if taken.all(other => are_apart(wanted, other)) { return wanted }
  for ring in 1..200 {
    radius = F32(ring) * 0.1
    for step in 0..48 {
      place = waiting_place(wanted + direction(F32(step) * tau / 48) * radius, sheet)

      // Keeping off the home or the edge may have taken it well outside the ring.
      if (place - wanted).length() > radius + 0.1 { continue }
      if taken.all(other => are_apart(place, other)) { return place }
    }
  }

  panic("two carts can't fill the sheet")
}

// Where the three carts stand when they gather at a place. The line opens out until they all fit.
pub fn line_up(gathering: Vec2, sheet: Sheet) -> [Vec2; 3] {
  claim are_apart(result[0], result[1]) and are_apart(result[1], result[2])
  claim are_apart(result[0], result[2])

  middle = waiting_place(gathering, sheet)
  closest = mix(3.4, 6, middle.normalize_or_zero().y.powi(4))
  for step in 0..200 {
    turn = (closest + F32(step) * 0.1) / middle.length()
    first = waiting_place(middle.rotate(direction(-turn)), sheet)
    last = waiting_place(middle.rotate(direction(turn)), sheet)
    if are_apart(first, middle) and are_apart(middle, last) and are_apart(first, last) {
      return [first, middle, last]
    }
  }

  panic("three carts always fit round the home")
}
