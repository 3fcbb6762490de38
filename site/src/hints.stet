// The hints. They're in the bar, since anywhere on the picture they could hide a cart or the cloud.
import ./report { Hint }

pub const waiting_for_the_gpu = Hint {
  words: "Waiting for the GPU. Your painting will come back with it.",
  brief: "Waiting for the GPU. Your painting is safe.",
}

pub const how_to_use_the_keys = Hint {
  words: "Arrows move the ring. Space taps, or drags while it's held. + and − zoom.",
  brief: "Arrows move. Space taps or drags. +/− zoom.",
}

pub view HintLine(hint: Hint, ...p) {
  <p class="hint" ...>
    if hint.brief is some(brief) {
      <span class="full">{hint.words}</span>
      <span class="brief">{brief}</span>
    } else {
      {hint.words}
    }
  </p>
}
