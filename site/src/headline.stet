// Which of the family's jobs the bar names, when several may be going on at once.
import ./pieces { Kind, Piece }
import ./walker { ticks_per_second }

const shortest_showing = 3 * ticks_per_second

// A job is named ahead of those above it. The door and the stove are soon done, so they're only
// named when there's nothing else.
pub table Job | words: Str {
  door        | "Taking out the door"
  stove       | "Carrying out the stove"
  ropes       | "Unwinding the ropes"
  roof        | "Sliding off the roof felts"
  walls       | "Unwrapping the walls"
  poles       | "Drawing out the roof poles"
  crown       | "Lowering the crown"
  lattice     | "Folding the lattice walls"
  furniture   | "Loading the chests and rugs"
}

table job_for(kind: Kind) -> Job {
  :rope               => :ropes
  :flap or :roof_felt => :roof
  :wall_felt          => :walls
  :pole               => :poles
  :crown              => :crown
  :door               => :door
  :lattice            => :lattice
  :stove              => :stove
  :chest or :rug      => :furniture
}

pub type Headline { pub readonly job: Job = :ropes, ticks_shown: Int = 0 }

pub fn Headline.new() -> Headline { Headline {} }

// `at_work` has the piece that each person is carrying or going for. While the job that's named
// goes on, another can only take its place once one of its pieces has been picked up.
pub fn Headline.tick(edit self, at_work: [Piece]) {
  spec has_had_its_time = old @ticks_shown >= 3 * ticks_per_second
  claim if has_had_its_time and not at_work.is_empty() {
    any piece in at_work { job_for(piece.kind) == @job }
  } else {
    @job == old @job
  }

  claim @ticks_shown == if @job == old @job { old @ticks_shown + 1 } else { 1 }

  named = @job
  goes_on = at_work.any(piece => job_for(piece.kind) == named)
  first = at_work
    .filter(piece => not goes_on or piece.place != :standing or job_for(piece.kind) == named)
    .max_by(piece => Int(job_for(piece.kind)))
  if @ticks_shown >= shortest_showing and first is some(piece) { @job = job_for(piece.kind) }
  @ticks_shown = if @job == named { @ticks_shown + 1 } else { 1 }
}
