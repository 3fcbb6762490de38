// Where the carts can wait.
import shading { Vec2 }
import ./walker { near_enough }

// The part of the picture that a cart takes up, with its camel and its load or its banner.
pub data Outline { west: F32, east: F32, north: F32, south: F32 }

pub fn Outline.new(at: Vec2, facing: F32) -> Outline {
  (tail, nose) = (at.x - facing * 1.7, at.x + facing * 4.4)
  Outline { west: min(tail, nose), east: max(tail, nose), north: at.y - 2.55, south: at.y + 0.05 }
}

pub fn away_from_home(at: Vec2) -> F32 {
  if at.x < 0 { -1 } else { 1 }
}

// Whether carts that wait at these places are clear of each other, however short each has stopped.
pub fn are_apart(place: Vec2, other: Vec2) -> Bool {
  (a, b) = (Outline(place, away_from_home(place)), Outline(other, away_from_home(other)))
  gap = 2 * near_enough
  a.east + gap <= b.west
    or b.east + gap <= a.west
    or a.south + gap <= b.north
    or b.south + gap <= a.north
}
