// Shows the page's questions. A click on an answer closes its question, so the rest of a double
// click would land on whatever lay behind. For a moment, a shield takes the answer's place.
import widgets/dialog

const double_click_time: Duration = 500ms

pub view Questions() {
  var shield_at: (F64, F64)? = none

  action shield(event: PointerEvent) {
    restart if running

    @shield_at = (event.client_x, event.client_y)
    await sleep(double_click_time)
    @shield_at = none
  }

  <div on.pointerup={shield(event)}><dialog.ConfirmDialog/></div>
  if @shield_at is some((x, y)) {
    <div class="shield" style.left="{x}px" style.top="{y}px" on.mousedown.prevent={}></div>
  }
}
