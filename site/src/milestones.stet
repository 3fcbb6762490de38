// States that are kept along the way, so that an earlier one needn't be worked out from the start.

// `kept[k]` is the state after `k * spacing` steps. However long the way, no more than `most` are
// kept, since they're spread out as it grows.
pub type Milestones<T> { kept: List<T>, spacing: Int, most: Int }

pub fn Milestones.new<T>(take start: T, spacing: Int, most: Int) -> Milestones<T> {
  Milestones { kept: [start], spacing, most }
}

pub fn Milestones.is_due<T>(self, step: Int) -> Bool { step == @kept.size * @spacing }

// Keeps the state of the step that's due.
pub fn Milestones.add<T>(edit self, take state: T) {
  @kept.push(state)
  if @kept.size <= @most { return }
  for k in reverse 0..@kept.size / 2 { _ = @kept.remove(k * 2 + 1) }
  @spacing *= 2
}

pub fn Milestones.forget_after<T>(edit self, step: Int) { @kept.truncate(step / @spacing + 1) }

// The last step that was kept, up to this one.
pub fn Milestones.last_by<T>(self, step: Int) -> Int {
  min(step / @spacing, @kept.size - 1) * @spacing
}

pub fn Milestones.state_by<T>(self, step: Int) -> read T { @kept[@last_by(step) / @spacing] }
