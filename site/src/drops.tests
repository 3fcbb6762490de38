// The drops that the viewer adds.
import shading { vec2 }
import test_tabs { wait }
import ./day { Day }
import ./hand { Hand }
import ./helpers/days { bare_camp, grant }
import ./helpers/page { open_steppe, skip_to_the_rain }
import ./helpers/sight { Sight, vividness }

test "a hand that rests on the wet paper adds one drop on each beat" {
  var camp = bare_camp(), hand = Hand()
  while camp.beat() < 700 { camp.tick() }
  hand.press(vec2(5, 5), edit camp)
  while camp.beat() < 703 {
    hand.hold(edit camp)
    camp.tick()
  }

  expect List.filled_by(5, k => camp.storm.drops(700 + k).size) == [0, 1, 1, 1, 0]
}

test "each touch that's made during a pause becomes a drop" {
  var day = Day(1.6)
  day.grant(:skip_to_rain, 1.6)
  day.pass(60.0, 1)
  for uv in [vec2(0.75, 0.5), vec2(0.5, 0.75)] {
    grant(edit day, [:press(uv), :lift(true)])
    day.pass(1.0, 0)
  }

  places = day.camp.storm.drops(1).map(drop => drop.at)
  expect places.has(vec2(12, 0)) and places.has(vec2(0, 7.5))
}

test "once it's raining, a touch wets the paper under it and nowhere else" with test_tabs {
  set_time_limit(5m)
  tab = open_steppe()
  sight = Sight(tab)
  skip_to_the_rain(tab)
  (under, beside) = (sight.colours_near(vec2(9, 0), 0.5), sight.colours_near(vec2(9, 3), 0.5))
  sight.drag(vec2(9, 0), vec2(9, 0))
  wait(2s)
  expect sight.colours_near(vec2(9, 0), 0.5).sum(vividness) > under.sum(vividness) * 5 / 4
  expect sight.colours_near(vec2(9, 3), 0.5) == beside
}

test "each drop splashes where it lands" with test_tabs {
  set_time_limit(5m)
  tab = open_steppe()
  sight = Sight(tab)
  skip_to_the_rain(tab)
  expect sight.colours_near(vec2(-19, 9), 0.6).all(colour => colour.b < 160)
  sight.drag(vec2(-19, 9), vec2(-19, 9))
  expect sight.colours_near(vec2(-19, 9), 0.6).any(colour => colour.b > 210)
}
