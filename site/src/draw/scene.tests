// Looks in the picture for the yurt, the family, the carts and the cloud.
import shading { vec2 }
import test_tabs { wait }
import ../day { Day }
import ../helpers/days { camp_at }
import ../helpers/page { open_steppe, skip_to_the_rain, wait_unseen }
import ../helpers/sight { Sight, is_like, shows }
import ./people { outfit_of }

with test_tabs

test "the day begins with a whole yurt, and a cloud in the west" {
  set_time_limit(3m)
  tab = open_steppe()
  sight = Sight(tab)
  expect shows(sight.colours_near(vec2(-21.2, -10.5), 1), 0x8494b8, slack: 12)
  expect is_like(sight.colour_at(vec2(0, -2.45)), 0xe2651f)
  expect shows(sight.colours_near(vec2(0, 2.4), 0.4), 0x2a8f94)
  expect shows(sight.colours_near(vec2(-1.5, -3.8), 0.4), 0xe8e0d2)
}

test "each of the family is drawn where they stand, in their own deel" {
  set_time_limit(3m)
  tab = open_steppe()
  sight = Sight(tab)
  wait(19s)
  camp = camp_at(19.5)
  expect shows(
    sight.colours_near(camp.play.child.walker.at - vec2(0, 0.6), 0.4),
    0xe0447c,
    slack: 14,
  )
  expect shows(sight.colours_near(camp.play.dog.walker.at - vec2(0, 0.5), 0.3), 0x2b2528, slack: 8)
  scribble = camp.marks.filter(mark => mark.pigment == :child_pink)[..40]
  expect shows(scribble.map(mark => sight.colour_at(mark.to.at)), 0xe8558c, slack: 30)
  for worker in camp.workers {
    expect shows(
      sight.colours_near(worker.walker.at - vec2(0, 1), 0.7),
      outfit_of(worker.adult).deel,
    )
  }
}

test "with the roof off, the frame and the furniture show, and poles lie where they were left" {
  set_time_limit(8m)
  tab = open_steppe(pixel_ratio: 3.0)
  sight = Sight(tab)
  wait_unseen(tab, 11s)
  tab.click("8×")

  // The strokes of this time aren't drawn, so nothing here can be mistaken for one.
  wait_unseen(tab, 15s)
  camp = camp_at(123.5)
  expect shows(sight.colours_along(vec2(0, -3.4), vec2(0, -2.8)), 0xf4bf45, slack: 30)
  expect shows(sight.colours_near(vec2(-1.2, 1.2), 0.7), 0xbd3440, slack: 30)
  expect shows(sight.colours_near(vec2(-1.6, 2.2), 0.4), 0x96502f, slack: 30)
  expect shows(sight.colours_along(vec2(0.8, 0), vec2(2.8, 0)), 0xe2651f, slack: 30)

  expect camp.yard.laid.size > 5
  for id, at in camp.yard.laid {
    if id % 5 == 0 and camp.yard.packing.pieces[id].place == :on_grass {
      expect shows(sight.colours_near(at, 0.2), 0xe2651f)
    }
  }
}

test "a felt is seen trailing behind whoever drags it" {
  set_time_limit(8m)
  tab = open_steppe()
  sight = Sight(tab)
  tab.set_gpu_drawing(false)
  wait(11s)
  tab.click("8×")
  wait(7s)
  tab.click("Pause")
  wait_unseen(tab, 500ms)

  camp = camp_at(67.5)
  draggers = camp.workers.filter(worker => {
    worker.walker.at.length() > 7
      and camp.yard.packing.carried_by(worker.adult).any(piece => piece.kind == :roof_felt)
  })

  expect not draggers.is_empty()
  for worker in draggers {
    expect sight.colours_near(worker.train[3], 0.5).count(colour => is_like(colour, 0xfaf2de)) > 20
  }
}

test "the carts wait empty behind their camels, and end up piled with their own loads" {
  set_time_limit(3m)
  tab = open_steppe()
  sight = Sight(tab)
  carts = camp_at(0.5).yard.carts.map(cart => cart.walker.at)

  // The timber is looked for to one side, since its banner has a lattice on the other.
  loads = [(vec2(0, -1.6), 0xf6dcb4), (vec2(-0.6, -1.6), 0x96502f), (vec2(0, -1.6), 0x2f9a9c)]
  for k, coat in [0xc98f52, 0xead6b0, 0xa06a42] {
    expect shows(sight.colours_near(carts[k] + vec2(2.6, -1.2), 0.5), coat, slack: 12)
    expect not shows(sight.colours_near(carts[k] + loads[k].0, 0.5), loads[k].1, slack: 16)
  }

  skip_to_the_rain(tab)
  for k, (place, load) in loads {
    expect shows(sight.colours_near(carts[k] + place, 0.5), load, slack: 16)
  }

  expect not shows(sight.colours_near(carts[0] + vec2(0, -1.7), 1), 0x6f9fd0, slack: 16)
}

// The scale here is 12 pixels to the metre, and a phone's is about the same.
test "in a new camp, each empty cart shows its own load, large enough for a phone" {
  set_time_limit(5m)
  tab = open_steppe()
  sight = Sight(tab)
  skip_to_the_rain(tab)
  tab.click("Next camp")
  tab.click("Move on")
  wait(1s)

  // These are a rope, a pole and a chest.
  loads = [0x3a2c2a, 0xe2651f, 0xf4bf45]
  for k, cart in Day(1.6).next(1.6).camp.yard.carts {
    banner = List
      .filled_by(12, row => cart.walker.at - vec2(0, 1.25 + F32(row) / 12))
      .flat_map(middle => sight.colours_along(middle - vec2(1.1, 0), middle + vec2(1.1, 0)))
    pixels = loads.map(load => banner.count(colour => is_like(colour, load, slack: 20)))
    expect pixels[k] >= 25 and pixels.sum() - pixels[k] < 10
  }
}
