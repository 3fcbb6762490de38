// Puts a finger on things that move away before it lifts.
import test_tabs { becomes_true, css, wait }
import ./helpers/page { open_steppe, times }

with test_tabs

test "a finger on a felt that's picked up before it lifts calls no cart, and asks for nothing" {
  set_time_limit(5m)
  tab = open_steppe()
  tab.set_gpu_drawing(false)
  wait(400ms)
  tab.click("8×")
  wait(9250ms)
  tab.click("1×")
  expect times(tab) == "1:15 / 1:15"
  tab.finger_down(css("canvas"), 269.0, 137.0)
  wait(250ms)
  expect tab.attribute(css(".stage"), "class") == "stage piece"
  expect becomes_true(3s, () => tab.attribute(css(".stage"), "class") == "stage")
  tab.finger_up()
  wait(250ms)
  expect tab.value("Carts") == "east" and tab.texts(css(".asked")).join("") == ""
}

test "a cart that walks out from under a finger follows it all the same" {
  set_time_limit(5m)
  tab = open_steppe()
  tab.set_gpu_drawing(false)
  tab.type("Carts", "north_east")
  wait(1s)
  tab.finger_down(css("canvas"), 457.0, 214.0)
  wait(500ms)
  tab.finger_move(css("canvas"), 150.0, 290.0)
  tab.finger_up()
  wait(250ms)
  expect tab.value("Carts") == "" and tab.count(css("option", text: "scattered")) == 1
}
