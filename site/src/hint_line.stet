// Shows the hints. They're in the bar, since on the picture they could hide a cart or the cloud.
import ./device { Device }
import ./hints { Hint, alert_about, brief_words_of, words_of }

pub view Hints(device: Device, about_the_day: Hint?) {
  <div class="hints">
    if alert_about(device) is some(alert) {
      <HintLine hint={alert} role="alert"/>
    } else if about_the_day is some(hint) {
      <HintLine hint={hint}/>
    }
  </div>
}

pub view HintLine(hint: Hint, ...p) {
  <p class="hint" ...>
    if brief_words_of(hint) is some(brief) {
      <span class="full">{words_of(hint)}</span>
      <span class="brief">{brief}</span>
    } else {
      {words_of(hint)}
    }
  </p>
}
