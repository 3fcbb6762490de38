// Looks closely at what the rain makes of the strokes.
import shading { Vec2, vec2 }
import test_tabs
import ./brush { Mark }
import ./helpers/days { camp_at, packed_camp }
import ./helpers/page { open_steppe, skip_to_the_rain, wait_unseen }
import ./helpers/sight { Sight, difference, is_like, vividness }

with test_tabs

test "one drop wets the paper to within half a metre of its own edge" {
  set_time_limit(8m)
  (tab, at) = (open_steppe(), vec2(8, -3))
  sight = Sight(tab)
  var camp = packed_camp()
  camp.apply(:sprinkle(at))
  drop = camp.storm.drops(1).first_where(drop => drop.at == at) else panic("the drop never fell")

  // The pause makes sure that the page's drop falls on the first beat too.
  tab.click("Pause")
  skip_to_the_rain(tab)
  inside = sight.colours_round(at, drop.radius - 0.3)
  outside = sight.colours_round(at, drop.radius + 0.5)
  sight.tap(at)
  tab.click("1×")
  wait_unseen(tab, 4s)

  expect sight.colours_round(at, drop.radius + 0.5) == outside
  for k, colour in sight.colours_round(at, drop.radius - 0.3) {
    expect difference(colour, inside[k]) > 20
  }
}

test "the finished painting is wet all over, around a pale circle" {
  set_time_limit(8m)
  tab = open_steppe()
  sight = Sight(tab)
  skip_to_the_rain(tab)
  places = sight.places_all_over().filter(at => at.length() > 3.5)
  dry = places.map(at => (at, sight.colour_at(at)))
  dry_petals = sight.colours_round(Vec2.zero(), 7)

  wait_unseen(tab, 40s)
  expect tab.is_visible("The rain has passed")
  expect dry.count(((at, colour)) => difference(sight.colour_at(at), colour) < 25) < dry.size / 20
  expect sight.colours_round(Vec2.zero(), 7).sum(vividness) > dry_petals.sum(vividness) * 5 / 4
  floor = sight.colours_near(Vec2.zero(), 2.5) + sight.colours_round(Vec2.zero(), 2.85)
  expect floor.all(colour => is_like(colour, 0xf4ecda, slack: 10))
}

// Once a storm has passed, this is how much lighter the picture is just east of a rope than just
// west of it, and just south than just north, on average.
fn lightening_across_ropes(storm_from: Str) -> Vec2 {
  tab = open_steppe()
  sight = Sight(tab)
  tab.type("Storm", storm_from)
  skip_to_the_rain(tab)
  wait_unseen(tab, 36s)

  ropes = packed_camp().marks.filter(mark => mark.pigment == :horsehair)
  across = vec2(lightening(sight, ropes, vec2(1, 0)), lightening(sight, ropes, vec2(0, 1)))
  tab.close()
  across
}

// Only the stretches that lie across this way count, and that are clear of the petals.
fn lightening(sight: Sight, ropes: [Mark], way: Vec2) -> F32 {
  places = ropes
    .filter(
      mark => mark.to.at.length() > 11 and mark.to.side.normalize_or_zero().dot(way).abs() > 0.9
    )
    .chunks(3)
    .map(marks => marks[0].to.at)
  total = places.sum(at => sight.colour_at(at + way * 0.3).g - sight.colour_at(at - way * 0.3).g)
  F32(total) / F32(places.size)
}

// The same flower is painted under opposite winds, so whatever lies beside its ropes cancels out.
test "the paint runs downwind, and leaves a rope's upwind side the lighter" {
  set_time_limit(12m)
  upwind = lightening_across_ropes("north_east") - lightening_across_ropes("south_west")
  expect upwind.x > 5 and upwind.y < -5
}

test "the rain wets the strokes on its own side first, and leaves the rest exactly as they were" {
  set_time_limit(8m)
  tab = open_steppe()
  sight = Sight(tab)
  skip_to_the_rain(tab)
  far_side = sight.colours_along(vec2(12, 1), vec2(12, 6))
  near_side = sight.colours_along(vec2(-10.4, -0.8), vec2(-10.4, 1.4))

  wait_unseen(tab, 12s)
  expect sight.colours_along(vec2(12, 1), vec2(12, 6)) == far_side
  soaked = sight.colours_along(vec2(-10.4, -0.8), vec2(-10.4, 1.4))
  expect soaked.sum(vividness) > near_side.sum(vividness) * 5 / 4
  expect sight.colours_near(vec2(-15, -5), 1.5).count(colour => colour.b > colour.r + 40) > 30
}

test "a wet rope bleeds into the paper beside it, but nothing runs into the circle" {
  set_time_limit(8m)
  tab = open_steppe()
  sight = Sight(tab)
  skip_to_the_rain(tab)
  ropes = camp_at(71.5).marks.filter(mark => mark.pigment == :horsehair)
  rope = (ropes.max_by(mark => mark.to.at.y) else panic("no rope was carried")).to.at
  for at in [rope, vec2(3.4, 0)] {
    sight.drag(at, at)
    sight.drag(at, at)
  }

  wait_unseen(tab, 4s)

  expect sight.colour_at(rope + vec2(0, 0.25)).g < sight.colour_at(rope + vec2(0, 0.7)).g - 15
  expect sight.colours_along(vec2(1.6, 0), vec2(3.02, 0))
    .all(colour => is_like(colour, 0xf4ecda, slack: 10))
}
