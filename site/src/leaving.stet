// Whether the page can be left without losing a painting.
import ./day { Day }

// Once the rain has passed, a camp's painting only differs by the viewer's changes and drops.
pub data Finished { camp: Int, changes: Int, drops: Int }

// What a day has made by its latest moment. There's nothing until work begins.
pub type Painting = nothing | unfinished | finished(Finished)

pub fn painting_of(day: Day) -> Painting {
  camp = day.camp
  if camp.is_looking() { return :nothing }
  if not camp.has_rain_passed() { return :unfinished }
  :finished(Finished { camp: day.number, changes: day.changes, drops: camp.storm.sprinkle_count() })
}

// `saved` is the last finished painting that was kept.
pub fn Painting.would_be_lost(self, saved: Finished?) -> Bool {
  match self {
    :nothing => false
    :unfinished => true
    :finished(finished) => saved != finished
  }
}

// The finished painting that a save would keep, if it's all in the picture that's shown.
pub fn kept_by_a_save(day: Day) -> Finished? {
  is_drop_falling = day.camp.storm.sprinkles.has(day.camp.beat() + 1)
  if day.is_looking_back() or is_drop_falling { return none }
  if painting_of(day) is :finished(finished) { finished } else { none }
}
