// The family takes a last look at their home, which gives the viewer time to place the carts.
part of camp

const shortest_look = 15 * ticks_per_second
const longest_look = 60 * ticks_per_second
const look_after_a_cart = 8 * ticks_per_second

pub fn Camp.is_looking(self) -> Bool { @ticks < @work_begins }

fn Camp.keep_looking_for(edit self, ticks: u16) {
  if @is_looking() {
    @work_begins = max(@work_begins, min(@ticks + ticks, longest_look))
  }
}

// A viewer who has just sent or held a cart may not have finished with them.
fn Camp.allow_time_for_carts(edit self) {
  claim @has_allowed_time_since(old self)

  @keep_looking_for(look_after_a_cart)
}

// A look that was still going on has 8 more seconds to run, or else lasts for the whole 60.
spec fn Camp.has_allowed_time_since(self, earlier: Camp) -> Bool {
  if earlier.is_looking() {
    @work_begins >= min(earlier.ticks + 8 * ticks_per_second, 60 * ticks_per_second)
  }
}
