// Which of the family's activities the bar names, when several may be going on at once.
import ./pieces { Kind, Piece }
import ./walker { ticks_per_second }

const shortest_showing = 3 * ticks_per_second

// A sort of work, which may take many chores and several people. Each is named ahead of those
// before it. The door and the stove are soon done, so they're only named when there's nothing else.
pub type Activity = door | stove | ropes | roof | walls | poles | crown | lattice | furniture

table activity_for(kind: Kind) -> Activity {
  :rope               => :ropes
  :flap or :roof_felt => :roof
  :wall_felt          => :walls
  :pole               => :poles
  :crown              => :crown
  :door               => :door
  :lattice            => :lattice
  :stove              => :stove
  :chest or :rug      => :furniture
}

pub type Headline { pub readonly activity: Activity = :ropes, ticks_shown: Int = 0 }

pub fn Headline.new() -> Headline { Headline {} }

// `at_work` has the piece that each person is carrying or going for. While the activity that's
// named goes on, another can only take its place once one of its pieces has been picked up.
pub fn Headline.tick(edit self, at_work: [Piece]) {
  spec has_had_its_time = old @ticks_shown >= 3 * ticks_per_second
  claim if has_had_its_time and not at_work.is_empty() {
    any piece in at_work { activity_for(piece.kind) == @activity }
  } else {
    @activity == old @activity
  }

  claim @ticks_shown == if @activity == old @activity { old @ticks_shown + 1 } else { 1 }

  named = @activity
  goes_on = at_work.any(piece => activity_for(piece.kind) == named)
  first = at_work
    .filter(piece => not goes_on or piece.place != :standing or activity_for(piece.kind) == named)
    .max_by(piece => Int(activity_for(piece.kind)))
  if @ticks_shown >= shortest_showing and first is some(piece) {
    @activity = activity_for(piece.kind)
  }

  @ticks_shown = if @activity == named { @ticks_shown + 1 } else { 1 }
}
