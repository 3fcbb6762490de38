// Helpers that play a day without a page.
import shading { Vec2, vec2 }
import ../camp { Camp }
import ../day { Day, Wish }
import ../sheet { Sheet }

// The picture's shape in windows of 576 by 570, 390 by 870 and 1200 by 800.
pub const steppe: F32 = 576.0 / 360
pub const phone: F32 = 390.0 / 660
pub const desk: F32 = 1200.0 / 700

// The first camp, left alone for so long.
pub fn camp_at(seconds: F64, aspect: F32 = steppe) -> Camp {
  var camp = Day(aspect).camp
  while F64(camp.ticks) < seconds * 60 { camp.tick() }
  camp
}

// The same camp, at its last knot.
pub fn packed_camp(aspect: F32 = steppe) -> Camp {
  var camp = Day(aspect).camp
  while not camp.is_packed() { camp.tick() }
  camp
}

// A new camp in round numbers, with the timber's cart 16 metres due east.
pub fn bare_camp() -> Camp { Camp(Sheet(1.6), vec2(16, 0), 3, 1) }

// Where each cart has been sent.
pub fn goals(camp: Camp) -> List<Vec2> { camp.yard.carts.map(cart => cart.goal) }

// The picture is taken to have the sheet's own shape.
pub fn grant(edit day: Day, wishes: [Wish]) {
  aspect = day.camp.sheet.size.x / day.camp.sheet.size.y
  for wish in wishes { day.grant(wish, aspect) }
}

// The mouse, or a numbered finger, in a box of 960 by 600 pixels.
pub fn pointer_on_pixel(x: F64, y: F64, finger: Int? = none) -> PointerEvent {
  (id, touch) = (finger else 0, finger is not none)
  PointerEvent { id, x, y, width: 960.0, height: 600.0, touch, pressure: 0.5 }
}

// That box shows the whole of a `steppe` sheet, at 20 pixels to the metre.
pub fn pointer_at(at: Vec2, finger: Int? = none) -> PointerEvent {
  pointer_on_pixel(F64(at.x) * 20 + 480, F64(at.y) * 20 + 300, finger: finger)
}
