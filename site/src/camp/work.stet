// The day's work, and the play that goes on around it.
part of camp

fn Camp.work(edit self) {
  proved require not @is_looking()
  claim identical(@play, old @play)
  claim every k in old @marks.size..@marks.size { is_from_work(@marks[k], old @workers, @workers) }

  @hand_out_a_chore()
  @headline.tick(@workers.filter_map(worker => worker.piece_at_work(@yard.packing)))
  for edit worker in @workers {
    worker.tick(edit @yard)
    if worker.paint(@yard.packing) is some(mark) { @marks.push(mark) }
  }

  if @ribbon is some(ribbon) and not @yard.packing.is_standing(ribbon.id) { @ribbon = none }
}

// A route is planned as its chore begins, so moving a cart bends all the trips that are yet to
// come.
fn Camp.hand_out_a_chore(edit self) {
  first_free = @workers.find_where(worker => worker.is_free()) else return
  if @chores.is_empty() { return }
  pieces = @yard.packing.pieces
  next = chores.next_for(@workers[first_free].walker.at, @chores, pieces, @ribbon?.id)
  chore = @chores.remove(next)
  who = @runner_for_the_ribbon(chore) else first_free

  cart = @yard.carts[Int(chore.cargo(pieces))]
  lean = Lean { sheet: @sheet, cart: cart.goal, swirl: random(@seed - 1) * 0.6 - 0.3 }
  @workers[who].begin(chore.steps(pieces, lean, @seed))
}

// They're called in when only the last few chores are left.
fn Camp.let_the_young_play(edit self) {
  claim identical(@workers, old @workers)
  claim every k in old @marks.size..@marks.size { is_from_play(@marks[k], old @play, @play) }

  if @chores.size > 4 {
    @play.romp(@sheet, @ticks, @seed)
  } else {
    @play.follow(@yard.cart(:household), if @is_packed() { none } else { @sheet }, @ticks, @seed)
  }

  @play.paint(edit @marks)
}
