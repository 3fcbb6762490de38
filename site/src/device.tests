// A GPU that goes away, or was never there.
import shading { vec2 }
import test_tabs { becomes_true, open_tab, role, wait }
import ./helpers/page { open_steppe, save, skip_to_the_rain }
import ./helpers/sight { Sight }

with test_tabs

test "a browser without WebGPU is told so, and has nothing to save" {
  tab = open_tab("/")
  expect tab.is_visible("This page needs WebGPU.") and tab.is_disabled("Save the picture")
}

test "strokes and rain are painted again when a lost GPU comes back" {
  set_time_limit(8m)
  tab = open_steppe()
  sight = Sight(tab)
  skip_to_the_rain(tab)
  sight.drag(vec2(-8, 0), vec2(-8, 0))
  wait(1s)
  tab.click("Pause")
  before = sight.colours_near(vec2(-8, 0), 3)
  tab.lose_gpu(missing_for: 1s)
  wait(4s)
  expect sight.colours_near(vec2(-8, 0), 3) == before
}

// The family is leaving all this while, so their trail is laid on paper that's wet.
test "a painting comes back just as it was after a lost GPU, even in a window that has shrunk" {
  set_time_limit(12m)
  tab = open_steppe()
  tab.type("Carts", "west")
  skip_to_the_rain(tab)
  tab.click("8×")
  wait(1500ms)
  tab.click("Pause")
  tab.resize(500, 550)
  wait(250ms)
  painting = save(tab)

  tab.lose_gpu(missing_for: 1s)
  wait(1s)
  expect becomes_true(10s, () => tab.is_enabled("Save the picture"))
  is_the_same_file = save(tab) == painting
  expect is_the_same_file and painting.size > 100_000
}

test "while the GPU is away, no blank picture is saved, and the viewer is asked to wait" {
  set_time_limit(8m)
  tab = open_steppe()
  tab.lose_gpu(missing_for: 3s)
  wait(2500ms)
  if tab.is_enabled("Save the picture") { tab.click("Save the picture") }
  wait(500ms)
  expect tab.downloads().map(file => file.body.size) == []
  expect tab.texts(role(:alert)) == ["Waiting for the GPU. Your painting will come back with it."]
}
