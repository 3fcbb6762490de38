import ./pieces { whole_yurt }
import ./sheet { Sheet }

test "the chores load each piece once, and end with the knots" {
  (yurt, lean) = (whole_yurt(), Lean { sheet: Sheet(1.6), cart: direction(0.3) * 15, swirl: 0 })
  steps = all_of(yurt).flat_map(chore => chore.steps(yurt, lean, 1))
  for id in 0..yurt.size { expect steps.count(step => step == :load(id)) == 1 }
  expect steps.count(step => step is :tie(_)) == 3 and steps.last() == Step.tie(:household)
}
