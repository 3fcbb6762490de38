import shading { vec2 }
import test_tabs { css, wait }
import ./day { Day }
import ./draw/people { outfit_of }
import ./helpers/days { camp_at, phone }
import ./helpers/page { open_phone, open_steppe, skip_to_the_rain, wait_unseen }
import ./helpers/sight { Sight, is_like, shows, vividness }
import ./parking { away_from_home, line_up }

with test_tabs

test "the day begins with a whole yurt, and a cloud in the west" {
  set_time_limit(3m)
  tab = open_steppe()
  sight = Sight(tab)
  expect shows(sight.colours_near(vec2(-21.2, -10.5), 1), 0x8494b8, slack: 12)
  expect is_like(sight.colour_at(vec2(0, -2.45)), 0xe2651f)
  expect shows(sight.colours_near(vec2(0, 2.4), 0.4), 0x2a8f94)
  expect shows(sight.colours_near(vec2(-1.5, -3.8), 0.4), 0xe8e0d2)
}

test "each of the family is drawn where they stand, in their own deel" {
  set_time_limit(3m)
  tab = open_steppe()
  sight = Sight(tab)
  wait(19s)
  camp = camp_at(19.5)
  expect shows(
    sight.colours_near(camp.play.child.walker.at - vec2(0, 0.6), 0.4),
    0xe0447c,
    slack: 14,
  )
  expect shows(sight.colours_near(camp.play.dog.walker.at - vec2(0, 0.5), 0.3), 0x2b2528, slack: 8)
  scribble = camp.marks.filter(mark => mark.pigment == :child_pink)[..40]
  expect shows(scribble.map(mark => sight.colour_at(mark.to.at)), 0xe8558c, slack: 30)
  for worker in camp.workers {
    expect shows(
      sight.colours_near(worker.walker.at - vec2(0, 1), 0.7),
      outfit_of(worker.adult).deel,
    )
  }
}

test "with the roof off, the frame and the furniture show, and poles lie where they were left" {
  set_time_limit(8m)
  tab = open_steppe(pixel_ratio: 3.0)
  sight = Sight(tab)
  wait_unseen(tab, 11s)
  tab.click("8×")

  // The strokes of this time aren't drawn, so nothing here can be mistaken for one.
  wait_unseen(tab, 15s)
  camp = camp_at(123.5)
  expect shows(sight.colours_along(vec2(0, -3.4), vec2(0, -2.8)), 0xf4bf45, slack: 30)
  expect shows(sight.colours_near(vec2(-1.2, 1.2), 0.7), 0xbd3440, slack: 30)
  expect shows(sight.colours_near(vec2(-1.6, 2.2), 0.4), 0x96502f, slack: 30)
  expect shows(sight.colours_along(vec2(0.8, 0), vec2(2.8, 0)), 0xe2651f, slack: 30)

  expect camp.yard.laid.size > 5
  for id, at in camp.yard.laid {
    if id % 5 == 0 and camp.yard.packing.pieces[id].place == :on_grass {
      expect shows(sight.colours_near(at, 0.2), 0xe2651f)
    }
  }
}

test "the carts wait empty behind their camels, and end up piled with their own loads" {
  set_time_limit(3m)
  tab = open_steppe()
  sight = Sight(tab)
  carts = camp_at(0.5).yard.carts.map(cart => cart.walker.at)

  // The timber is looked for to one side, since its banner has a lattice on the other.
  loads = [(vec2(0, -1.6), 0xf6dcb4), (vec2(-0.6, -1.6), 0x96502f), (vec2(0, -1.6), 0x2f9a9c)]
  for k, coat in [0xc98f52, 0xead6b0, 0xa06a42] {
    expect shows(sight.colours_near(carts[k] + vec2(2.6, -1.2), 0.5), coat, slack: 12)
    expect not shows(sight.colours_near(carts[k] + loads[k].0, 0.5), loads[k].1, slack: 16)
  }

  skip_to_the_rain(tab)
  for k, (place, load) in loads {
    expect shows(sight.colours_near(carts[k] + place, 0.5), load, slack: 16)
  }

  expect not shows(sight.colours_near(carts[0] + vec2(0, -1.7), 1), 0x6f9fd0, slack: 16)
}

// The scale here is 12 pixels to the metre, and a phone's is about the same.
test "in a new camp, each empty cart shows its own load, large enough for a phone" {
  set_time_limit(5m)
  tab = open_steppe()
  sight = Sight(tab)
  skip_to_the_rain(tab)
  tab.click("Next camp")
  tab.click("Move on")
  wait(1s)

  // These are a rope, a pole and a chest.
  loads = [0x3a2c2a, 0xe2651f, 0xf4bf45]
  for k, cart in Day(1.6).next(1.6).camp.yard.carts {
    banner = List
      .filled_by(12, row => cart.walker.at - vec2(0, 1.25 + F32(row) / 12))
      .flat_map(middle => sight.colours_along(middle - vec2(1.1, 0), middle + vec2(1.1, 0)))
    pixels = loads.map(load => banner.count(colour => is_like(colour, load, slack: 20)))
    expect pixels[k] >= 25 and pixels.sum() - pixels[k] < 10
  }
}

test "the packing draws a flower of dry strokes, around a pale circle" {
  set_time_limit(3m)
  tab = open_steppe()
  sight = Sight(tab)
  expect not shows(sight.colours_along(vec2(-18, 0), vec2(-5, 0)), 0xfbf3dc)

  skip_to_the_rain(tab)
  petals = sight.colours_along(vec2(-18, 0), vec2(-5, 0))
  expect shows(petals, 0x33282c, slack: 40) and shows(petals, 0xfbf3dc)
  expect shows(petals, 0x8a4038, slack: 40)
  expect shows(sight.colours_along(vec2(13, -4), vec2(13, 2)), 0xe8681f)
  expect sight.colours_near(vec2(0, 0), 2.9).all(colour => is_like(colour, 0xf0ead9, slack: 10))
  expect is_like(sight.colour_at(vec2(-21, 11)), 0xa8aa8a)
}

test "the rain wets the strokes on its own side first, and leaves the rest exactly as they were" {
  set_time_limit(8m)
  tab = open_steppe()
  sight = Sight(tab)
  skip_to_the_rain(tab)
  far_side = sight.colours_along(vec2(12, 1), vec2(12, 6))
  near_side = sight.colours_along(vec2(-10.4, -0.8), vec2(-10.4, 1.4))

  wait_unseen(tab, 12s)
  expect sight.colours_along(vec2(12, 1), vec2(12, 6)) == far_side
  soaked = sight.colours_along(vec2(-10.4, -0.8), vec2(-10.4, 1.4))
  expect soaked.sum(vividness) > near_side.sum(vividness) * 5 / 4
  expect sight.colours_near(vec2(-15, -5), 1.5).count(colour => colour.b > colour.r + 40) > 30
}

test "a wet rope bleeds into the paper beside it, but nothing runs into the circle" {
  set_time_limit(8m)
  tab = open_steppe()
  sight = Sight(tab)
  skip_to_the_rain(tab)
  ropes = camp_at(71.5).marks.filter(mark => mark.pigment == :horsehair)
  rope = (ropes.max_by(mark => mark.to.at.y) else panic("no rope was carried")).to.at
  for at in [rope, vec2(3.4, 0)] {
    sight.drag(at, at)
    sight.drag(at, at)
  }

  wait_unseen(tab, 4s)

  expect sight.colour_at(rope + vec2(0, 0.25)).g < sight.colour_at(rope + vec2(0, 0.7)).g - 15
  expect sight.colours_along(vec2(1.6, 0), vec2(3.02, 0))
    .all(colour => is_like(colour, 0xf4ecda, slack: 10))
}

test "a felt is seen trailing behind whoever drags it" {
  set_time_limit(8m)
  tab = open_steppe()
  sight = Sight(tab)
  tab.set_gpu_drawing(false)
  wait(11s)
  tab.click("8×")
  wait(7s)
  tab.click("Pause")
  wait_unseen(tab, 500ms)

  camp = camp_at(67.5)
  draggers = camp.workers.filter(worker => {
    worker.walker.at.length() > 7
      and camp.yard.packing.carried_by(worker.adult).any(piece => piece.kind == :roof_felt)
  })

  expect not draggers.is_empty()
  for worker in draggers {
    expect sight.colours_near(worker.train[3], 0.5).count(colour => is_like(colour, 0xfaf2de)) > 20
  }
}

test "each drop splashes where it lands" {
  set_time_limit(5m)
  tab = open_steppe()
  sight = Sight(tab)
  skip_to_the_rain(tab)
  expect sight.colours_near(vec2(-19, 9), 0.6).all(colour => colour.b < 160)
  sight.drag(vec2(-19, 9), vec2(-19, 9))
  expect sight.colours_near(vec2(-19, 9), 0.6).any(colour => colour.b > 210)
}

test "carts that the bar sends west wait there, and the flower reaches out to them" {
  set_time_limit(5m)
  tab = open_steppe()
  sight = Sight(tab)
  tab.type("Carts", "west")
  skip_to_the_rain(tab)
  expect tab.value("Carts") == "west"
  expect shows(sight.colours_near(vec2(-21.2, -1.2), 0.5), 0xead6b0, slack: 12)
  expect shows(sight.colours_along(vec2(-13, -6), vec2(-13, 6)), 0xfbf3dc)
  expect not shows(sight.colours_along(vec2(13, -6), vec2(13, 6)), 0xfbf3dc)
}

test "a tap on the grass calls the carts, and a drag across it doesn't" {
  set_time_limit(5m)
  tab = open_steppe()
  sight = Sight(tab)
  sight.drag(vec2(-12, 0), vec2(-12, 6))
  wait(250ms)
  expect tab.value("Carts") == "east"
  sight.tap(vec2(-8, 8))
  expect tab.value("Carts") == "south_west"
}

test "a cart that's dragged walks to its pennant, and the cloud can be dragged too" {
  set_time_limit(5m)
  tab = open_steppe()
  sight = Sight(tab)
  expect tab.is_visible("Drag the carts to bend the flower, and the cloud to steer the storm.")
  sight.drag(camp_at(0.5).yard.cart(:felts).walker.at - vec2(0, 1), vec2(-17, 7))
  expect shows(sight.colours_near(vec2(-16.7, 6.5), 0.3), 0x3f9fe0)
  sight.drag(vec2(-21, -10.5), vec2(0, -8))
  expect shows(sight.colours_near(vec2(0, -12.2), 1), 0x8494b8, slack: 12)

  tab.click("8×")
  wait(2s)
  expect shows(sight.colours_near(vec2(-19.6, 6.8), 0.5), 0xc98f52, slack: 12)
}

test "on a phone, a cart that's dragged away scatters them, and their old side lines them up again" {
  set_time_limit(5m)
  (tab, camp) = (open_phone(), Day(phone).camp)
  sight = Sight(tab)
  expect tab.value("Carts") == "south" and tab.count(css("option", text: "scattered")) == 0
  sight.drag(camp.yard.cart(:felts).walker.at - vec2(0, 1), vec2(9, -9), held: 0s)
  wait(250ms)
  expect tab.value("Carts") == "" and tab.count(css(`option[value=""]`, text: "scattered")) == 1

  tab.type("Carts", "south")
  tab.click("8×")
  wait_unseen(tab, 1s)
  expect tab.value("Carts") == "south" and tab.count(css("option", text: "scattered")) == 0
  places = line_up(vec2(0, 20), camp.sheet)
  for k, coat in [0xc98f52, 0xead6b0, 0xa06a42] {
    camel = places[k] + vec2(away_from_home(places[k]) * 2.6, -1.2)
    expect sight.count(camel, vec2(1.2, 0.3), coat) > 10
  }
}

test "three carts that are dragged to the cloud's corner of a phone can all be seen there" {
  set_time_limit(8m)
  (tab, corner) = (open_phone(), vec2(-9.6, -21.7))
  var camp = Day(phone).camp
  sight = Sight(tab)
  tab.click("Pause")
  for cart in copy camp.yard.carts {
    sight.drag(cart.walker.at - vec2(0, 1), corner - vec2(0, 1), held: 0s)
    camp.apply(:send_cart(cart.cargo, corner))
  }

  tab.click("1×")
  wait_unseen(tab, 13s)
  for k, (banner, coat) in [(0x6f9fd0, 0xc98f52), (0xfdf6e4, 0xead6b0), (0xe9a7a0, 0xa06a42)] {
    at = camp.yard.carts[k].goal
    expect sight.count(at + vec2(0, -1.7), vec2(2.2, 1.2), banner) > 60
    expect sight.count(at + vec2(-2.6, -1.2), vec2(1.2, 0.3), coat) > 10
  }
}

test "once it's raining, a touch wets the paper under it and nowhere else" {
  set_time_limit(5m)
  tab = open_steppe()
  sight = Sight(tab)
  skip_to_the_rain(tab)
  (under, beside) = (sight.colours_near(vec2(9, 0), 0.5), sight.colours_near(vec2(9, 3), 0.5))
  sight.drag(vec2(9, 0), vec2(9, 0))
  wait(2s)
  expect sight.colours_near(vec2(9, 0), 0.5).sum(vividness) > under.sum(vividness) * 5 / 4
  expect sight.colours_near(vec2(9, 3), 0.5) == beside
}
