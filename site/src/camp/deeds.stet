// What the viewer does to a camp.
part of camp

// All that the viewer can do to a camp. A finger that rests on a cart may yet begin a pinch.
pub type Deed =
  | send_cart(Cargo, Vec2)
  | gather_carts(Vec2)
  | hold_a_cart
  | rest_on_a_cart
  | ask_for(Ribbon)
  | turn_storm(bearing: F32)
  | sprinkle(Vec2)

// This is the only way in for the viewer, so nothing that they do goes unrecorded.
pub fn Camp.apply(edit self, deed: Deed) {
  claim if deed is :send_cart(_, _) | :gather_carts(_) | :hold_a_cart {
    old @is_packed() or @has_allowed_time_since(old self)
  }

  // Asking only moves the ribbon, so it calls no cart and interrupts nobody. No other deed moves
  // it.
  claim if deed is :ask_for(asked) {
    identical(self, Camp { ..old self, ribbon: (old self).ribbon_after(asked), deeds: @deeds })
  } else {
    identical(@ribbon, old @ribbon)
  }

  @deeds.get_or_insert(@ticks, []).push(deed)
  match deed {
    :send_cart(cargo, to) => @send_cart(cargo, to)
    :gather_carts(at) => @gather_carts(at)
    :hold_a_cart => @allow_time_for_carts()

    // For now the look only has to outlast the coming tick.
    :rest_on_a_cart => @keep_looking_for(2)
    :ask_for(ribbon) => @ask_for(ribbon)
    :turn_storm(bearing) => @turn_storm(bearing)
    :sprinkle(at) => @sprinkle(at)
  }
}

// Where the carts wait at the last knot decides the way out, so they can't be sent after it.
fn Camp.send_cart(edit self, cargo: Cargo, to: Vec2) {
  claim if old @is_packed() { identical(self, old self) } else { @has_allowed_time_since(old self) }

  claim every k in 0..3 {
    k == Int(cargo) or identical(@yard.carts[k], old @yard.carts[k])
  }

  if @is_packed() { return }
  own = Int(cargo)
  taken = [@yard.carts[(own + 1) % 3].goal, @yard.carts[(own + 2) % 3].goal]
  @yard.carts[own].send_to(free_place(to, taken, @sheet))
  @are_carts_scattered = true
  @allow_time_for_carts()
}

fn Camp.gather_carts(edit self, at: Vec2) {
  claim old @is_packed() or @has_allowed_time_since(old self)

  if @is_packed() { return }
  for k, place in line_up(at, @sheet) { @yard.carts[k].send_to(place) }
  @are_carts_scattered = false
  @allow_time_for_carts()
}

// The storm can be moved until it breaks.
fn Camp.turn_storm(edit self, bearing: F32) {
  if not @is_packed() { @storm.bearing = bearing }
}

// The viewer's drops have to wait for the last knot, like any others.
fn Camp.sprinkle(edit self, at: Vec2) {
  if @is_packed() { @storm.sprinkle(@beat() + 1, at) }
}
