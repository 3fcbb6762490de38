// The box around the canvas, which hears what the viewer does there.
import ./day { Wish }
import ./keys { Keys }
import ./pointers { Pointers, wheel }

pub view Stage(
  is_over_a_handle: Bool,
  is_over_a_piece: Bool,
  children: view(),
  on.wishes: List<Wish>,
) {
  var pointers = Pointers()
  var keys = Keys()

  fn press(event: KeyEvent) {
    wishes = @keys.press(event) else return
    event.prevent_default()
    on.wishes(wishes)
  }

  <div
    class="stage"
    class.handle={is_over_a_handle}
    class.piece={is_over_a_piece}
    tabindex="0"
    role="application"
    aria-label="The steppe"
    aria-describedby="keys"
    on.keydown={press(event)}
    on.keyup={on.wishes(@keys.release(event))}
    on.blur={on.wishes(@keys.lose_focus())}
    on.pointerdown={on.wishes(@pointers.press(event))}
    on.pointermove={on.wishes(@pointers.move(event))}
    on.pointerup={on.wishes(@pointers.lift(event))}
    on.pointercancel={on.wishes(@pointers.cancel(event))}
    on.wheel.prevent={on.wishes([wheel(event)])}
  >
    children()
    <span
      class="ring"
      style.left="{@keys.ring().x * 100}%"
      style.top="{@keys.ring().y * 100}%"
    ></span>
  </div>
}
