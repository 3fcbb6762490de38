// Looks at the picture in a phone's window, where the sheet is tall.
import shading { Vec2, vec2 }
import test_tabs
import ./camp { Camp }
import ./helpers/days { packed_camp, phone }
import ./helpers/page { open_phone, skip_to_the_rain, wait_unseen }
import ./helpers/sight { Sight, difference, is_like }

with test_tabs

// Both ends of the sheet are tried, since a slip in its height may leave one of them as it was.
fn at_each_end(places: [Vec2]) -> List<List<Vec2>> {
  [places.filter(at => at.y < -10), places.filter(at => at.y > 15)]
}

// The floor is pale right out to where the wall stood, and on no side is it pale beyond that.
fn expect_a_round_pale_circle(sight: Sight, pale: Int) {
  for radius in [0.0, 1.5, 2.85] {
    expect sight.colours_round(Vec2.zero(), F32(radius))
      .all(colour => is_like(colour, pale, slack: 10))
  }

  for side in sight.colours_round(Vec2.zero(), 3.4).chunks(5) {
    expect side.count(colour => is_like(colour, pale, slack: 10)) <= 1
  }
}

test "on a phone, the ground fills the sheet, and the pale circle lies where the yurt stood" {
  set_time_limit(8m)
  sight = Sight(open_phone())
  size = vec2(30, 660.0 / 13)
  expect sight.scale == 13
  expect is_like(sight.colour_at(vec2(0, -2.8)), 0xe2651f)
    and is_like(sight.colour_at(vec2(0, 2.45)), 0x2a8f94)
  for end in [vec2(0, size.y / 2), vec2(0, -size.y / 2), vec2(15, 0), vec2(-15, 0)] {
    inward = -end.normalize_or_zero()
    expect is_like(sight.colour_at(end + inward * 0.05), 0xf7f1e3, slack: 4)
    expect is_like(sight.colour_at(end + inward * 1.2), 0xa0a48a, slack: 30)
  }

  skip_to_the_rain(sight.tab)
  expect_a_round_pale_circle(sight, 0xf0ead9)
}

test "on a phone, strokes are drawn where somebody walked, and nowhere else" {
  set_time_limit(8m)
  (sight, camp) = (Sight(open_phone()), packed_camp(aspect: phone))

  // The storm's shadow is kept to the far end, from the places that have to stay as they were.
  (storm, way) = each(("south", -1), ("north", 1))
  sight.tab.type("Storm", storm)
  wait_unseen(sight.tab, 500ms)
  untrodden = sight.places_all_over().filter(at => {
    at.y * F32(way) > 9
      and camp.yard.carts.all(cart => cart.walker.distance_to(at) > 5)
      and camp.marks.all(mark => (mark.to.at - at).length() > mark.to.side.length() + 0.3)
  })

  bare = untrodden.map(at => (at, sight.colour_at(at)))
  skip_to_the_rain(sight.tab)
  expect bare.size > 10
  for (at, colour) in bare { expect (at, sight.colour_at(at)) == (at, colour) }

  for ropes in at_each_end(ropes_in_the_open(camp)) {
    dark = ropes.count(at => is_like(sight.colour_at(at), 0x33282c, slack: 50))
    expect ropes.size > 15 and dark > ropes.size * 3 / 4
  }
}

// Places on the ropes' loops that no cart and no broad stroke covers.
fn ropes_in_the_open(camp: Camp) -> List<Vec2> {
  broad = camp.marks.filter(mark => mark.pigment.half_width > 0.25)
  camp.marks
    .filter(mark => mark.pigment == :horsehair and mark.to.pressure > 0.9)
    .chunks(2)
    .map(marks => marks[0].to.at)
    .filter(at => camp.yard.carts.all(cart => cart.walker.distance_to(at) > 4.5))
    .filter(at => broad.all(mark => (mark.to.at - at).length() > mark.to.side.length() + 0.3))
}

test "on a phone, a drop at the far end wets the paper to within half a metre of its own edge" {
  set_time_limit(8m)
  (storm, at) = each(("south", vec2(7, -21)), ("north", vec2(-10, 21)))
  sight = Sight(open_phone())
  var camp = packed_camp(aspect: phone)
  camp.apply(:sprinkle(at))
  drop = camp.storm.drops(1).first_where(drop => drop.at == at) else panic("the drop never fell")

  // The pause makes sure that the page's drop falls on the first beat too.
  sight.tab.type("Storm", storm)
  sight.tab.click("Pause")
  skip_to_the_rain(sight.tab)
  inside = sight.colours_round(at, drop.radius - 0.3)
  outside = sight.colours_round(at, drop.radius + 0.5)
  sight.drag(at, at, held: 0s)
  sight.tab.click("1×")
  wait_unseen(sight.tab, 4s)

  expect sight.colours_round(at, drop.radius + 0.5) == outside
  for k, colour in sight.colours_round(at, drop.radius - 0.3) {
    expect difference(colour, inside[k]) > 20
  }
}

test "on a phone, the rain wets all of the sheet, and leaves the circle and the ropes in place" {
  set_time_limit(10m)
  (sight, camp) = (Sight(open_phone()), packed_camp(aspect: phone))
  skip_to_the_rain(sight.tab)
  places = sight.places_all_over().filter(at => at.length() > 3.5)
  dry = places.map(at => (at, sight.colour_at(at)))

  wait_unseen(sight.tab, 40s)
  expect sight.tab.is_visible("The rain has passed")
  expect dry.count(((at, colour)) => difference(sight.colour_at(at), colour) < 25) < dry.size / 20
  expect_a_round_pale_circle(sight, 0xf4ecda)

  for ropes in at_each_end(ropes_in_the_open(camp)) {
    on = ropes.sum(at => sight.colour_at(at).g)
    beside = ropes.sum(at => sight.colour_at(at * 1.07).g)
    expect on < beside - 40 * ropes.size
  }

  // The ground's own wash is deep blue round the flower, and thins to pale green at the corners.
  // The north-east one is left out, since a drift of blue happens to reach it.
  for corner in [vec2(12.5, 23), vec2(-12.5, 23), vec2(-12.5, -23)] {
    expect sight.colours_round(corner, 0.8).all(colour => colour.g > colour.b and colour.r > 140)
  }

  expect sight.colours_round(vec2(3, -15), 1).all(colour => colour.b > colour.r + 50)
}
