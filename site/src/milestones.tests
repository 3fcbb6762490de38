test "however long the way, few states are kept, and one is always near" (steps: u16, most: u8) {
  limit = Int(most) % 10 + 2
  var milestones = Milestones(0, 3, limit)
  for step in 1..=Int(steps) {
    if milestones.is_due(step) { milestones.add(step) }
  }

  expect milestones.kept.size <= limit
  for step in 0..=Int(steps) by 7 {
    expect milestones.state_by(step) == milestones.last_by(step)
    expect 0 <= step - milestones.last_by(step) <= max(3, Int(steps) * 2 / limit)
  }
}
