test "however long the way, few states are kept, and one is always near" (steps: u16, most: u8) {
  limit = Int(most) % 10 + 2
  var milestones = Milestones(0, 3, limit)
  for step in 1..=Int(steps) {
    if milestones.is_due(step) { milestones.add(step) }
  }

  // The way is then walked again from some point, and nothing may be left of the first time.
  turn = Int(steps) * most / 255
  milestones.forget_after(turn)
  for step in turn + 1..=Int(steps) {
    if milestones.is_due(step) { milestones.add(-step) }
  }

  expect milestones.kept.size <= limit
  for step in 0..=Int(steps) by 7 {
    kept = milestones.last_by(step)
    expect milestones.state_by(step) == (if kept > turn { -kept } else { kept })
    expect 0 <= step - kept <= max(3, Int(steps) * 2 / limit)
  }
}
