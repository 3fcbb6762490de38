// Every hint that the page gives, and when it gives them.
import ./day { Day }
import ./device { Device }
import ./storm { beats_per_second, beats_to_cross }
import ./walker { ticks_per_second }

pub type Hint =
  | place_carts
  | ask_for_a_piece
  | add_rain
  | move_cloud
  | use_keys
  | wait_for_gpu
  | no_gpu

pub table words_of(hint: Hint) -> Str {
  :place_carts     => "Drag the carts to bend the flower, and the cloud to steer the storm."
  :ask_for_a_piece => "Tap a piece of the home to have it fetched sooner."
  :add_rain        => "Touch the painting to add a little more rain."
  :move_cloud      => "Move the cloud, and then choose a pace."
  :use_keys        => "Arrows move the ring. Space taps, or drags while it's held. + and − zoom."
  :wait_for_gpu    => "Waiting for the GPU. Your painting will come back with it."
  :no_gpu          => "This page needs WebGPU."
}

// A hint has one line, so a long one has other words for a narrow window.
pub table brief_words_of(hint: Hint) -> Str? {
  :place_carts  => "Drag the carts and cloud to shape the painting."
  :use_keys     => "Arrows move. Space taps or drags. +/− zoom."
  :wait_for_gpu => "Waiting for the GPU. Your painting is safe."
  else          => none
}

// This takes the place of any hint about the day.
pub table alert_about(device: Device) -> Hint? {
  :away                  => :wait_for_gpu
  :missing               => :no_gpu
  :starting or :ready(_) => none
}

// Each is about something to do, and nothing can be done in the past.
pub fn hint_about(day: Day) -> Hint? {
  camp = day.camp
  if day.is_looking_back() { return none }
  if day.is_about_to_rain_again { return :move_cloud }
  if camp.is_looking() { return :place_carts }
  if camp.ticks - camp.work_begins < 10 * ticks_per_second { return :ask_for_a_piece }
  if 0 < camp.beat() - beats_to_cross < 12 * beats_per_second { return :add_rain }
  none
}
