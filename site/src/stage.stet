// The box around the canvas, which hears what the viewer does there.
import ./day { Wish }
import ./pointers { Pointers, wheel }

pub view Stage(is_over_a_handle: Bool, children: view(), on.wishes: List<Wish>) {
  var pointers = Pointers()

  <div
    class="stage"
    class.handle={is_over_a_handle}
    on.pointerdown={on.wishes(@pointers.press(event))}
    on.pointermove={on.wishes(@pointers.move(event))}
    on.pointerup={on.wishes(@pointers.lift(event))}
    on.pointercancel={on.wishes(@pointers.cancel(event))}
    on.wheel.prevent={on.wishes([wheel(event)])}
  >
    children()
  </div>
}
