// The family's last look, and how the viewer draws it out.
import shading { vec2 }
import test_tabs { role, wait }
import ./day { Day }
import ./helpers/days { camp_at, grant, pointer_at }
import ./helpers/page { open_steppe }
import ./helpers/sight { Sight }
import ./hints { hint_words }
import ./pointers { Pointers }
import ./report { Report }

const second = 60

// The last two have nothing to do with the carts.
type Means = bar | tap | mouse_hold | mouse_drag | finger_hold | finger_drag | storm | ask

// The viewer waits, and then acts for a while. Both are in twentieths of a second.
data Act { after: u8, means: Means, lasting: u8 }

fn has_begun(day: Day) -> Bool { day.camp.workers.any(worker => not worker.is_free()) }

// `due` is the tick on which work ought to begin.
data Watch { day: Day, due: Int = 15 * second }

fn Watch.allow_more_time(edit self) {
  now = @day.camp.ticks
  if now < @due { @due = min(max(@due, now + 8 * second), 60 * second) }
}

fn Watch.pass(edit self, ticks: Int, is_holding: Bool) {
  for _ in 0..ticks {
    if is_holding { @allow_more_time() }
    @day.pass(1.0 / 60.0, 1)
    if @day.camp.ticks <= @due { expect has_begun(@day) == (@day.camp.ticks == @due) }
  }
}

fn Watch.act(edit self, means: Means, ticks: Int) {
  var pointers = Pointers()
  cart = @day.camp.yard.cart(:timber)
  finger = if means is :finger_hold | :finger_drag { some(1) } else { none }
  from = pointer_at(cart.walker.at + vec2(cart.facing, -1), finger: finger)
  match means {
    :bar => grant(edit @day, [:gather_carts(:west)])
    :tap => grant(edit @day, [:press(vec2(0.5, 0.2)), :lift(true)])
    :ask => return grant(edit @day, [:press(vec2(0.5, 0.5)), :lift(true)])
    :storm => return grant(edit @day, [:bring_storm_from(:north_west)])
    else => {
      to = if means is :mouse_drag | :finger_drag {
        pointer_at(vec2(1, 9), finger: finger)
      } else {
        from
      }

      grant(edit @day, pointers.press(from) + pointers.move(to))
      @pass(ticks, true)
      grant(edit @day, pointers.lift(to))
    }
  }

  @allow_more_time()
}

test "work begins at 15 seconds, or 8 after a cart was last sent or held, and by 60 at the latest" (
  acts: [Act; 10],
) {
  var watch = Watch { day: Day(1.6) }
  for act in acts {
    watch.pass(Int(act.after) * 3, false)
    watch.act(act.means, Int(act.lasting) * 3)
  }

  watch.pass(60 * second - watch.day.camp.ticks, false)
}

test "left alone, the family is still looking at 14 seconds, and is at the ropes by 16" {
  var day = Day(1.6)
  day.pass(14.0, 1)
  expect Report(day).doing == "Taking a last look" and Report(day).hint is not none
  expect day.camp.yard.packing.pieces.all(piece => piece.place == :standing)
  day.pass(2.0, 1)
  expect Report(day).doing == "Unwinding the ropes"
  expect hint_words(day) == "Tap a piece of the home to have it fetched sooner."
}

test "with the carts sent at 12 seconds, the family is still looking at 19, and has begun at 21" {
  var day = Day(1.6)
  day.pass(12.0, 1)
  grant(edit day, [:gather_carts(:west)])
  day.pass(7.0, 1)
  expect Report(day).doing == "Taking a last look" and not has_begun(day)
  day.pass(2.0, 1)
  expect Report(day).doing == "Unwinding the ropes" and has_begun(day)
}

test "the look goes by the camp's time, so a pause holds it and hurrying shortens it" {
  var day = Day(1.6)
  day.pass(100.0, 0)
  day.pass(1.75, 8)
  expect not has_begun(day)
  day.pass(0.25, 8)
  expect has_begun(day)
}

test "a cart that's never let go holds the family for 60 seconds, and a skip still finds the rain" {
  var day = Day(1.6), pointers = Pointers()
  cart = day.camp.yard.cart(:felts).walker.at
  grant(edit day, pointers.press(pointer_at(cart, finger: each(none, some(1)))) + [:skip_to_rain])
  day.pass(60.0, 1)
  expect day.camp.work_begins == 60 * second and Report(day).doing == "Here comes the rain"
}

test "a pinch that begins on a cart doesn't draw the look out" {
  var day = Day(1.6), pointers = Pointers()
  first = pointer_at(day.camp.yard.cart(:felts).walker.at, finger: 1)
  day.pass(12.0, 1)
  grant(edit day, pointers.press(first))
  day.pass(0.5, 1)
  grant(edit day, pointers.press(PointerEvent { ..first, id: 2, x: 100.0 }))
  day.pass(2.5, 1)
  expect has_begun(day)
}

test "a finger that rests on a cart keeps the family looking, for 8 seconds after it lifts"
    with test_tabs {
  set_time_limit(5m)
  tab = open_steppe()
  tab.set_gpu_drawing(false)
  wait(13s)
  Sight(tab).finger_down(camp_at(0.5).yard.cart(:felts).walker.at)
  wait(10s)
  tab.finger_up()
  wait(7500ms)
  expect tab.texts(role(:status)) == ["Taking a last look"]
  wait(1s)
  expect tab.texts(role(:status)) == ["Unwinding the ropes"]
}
