import shading { vec2 }

// What each of some frames sees to, when a save is at these stages in them.
fn served(edit requests: Requests, stages: [Saving]) -> List<(Change?, List<Wish>, Bool)> {
  stages.map(saving => {
    change = requests.take_change(saving)
    (change, requests.take_wishes(saving), requests.is_time_to_leave(1, saving))
  })
}

test "wishes wait for a save's picture, and the next camp for its file too" {
  var requests = Requests()
  requests.add_wishes([:look_at(5)])
  requests.add_next_camp()
  expect served(edit requests, [:wanted, :under_way, :idle])
    == [(none, [], false), (none, [:look_at(5)], false), (none, [], true)]
  expect not requests.is_time_to_leave(2, :idle)
}

test "a change waits for a save's file, drops the wishes before it, and holds back those after" {
  var requests = Requests()
  requests.add_wishes([:skip_to_rain])
  requests.add_change(:rain_again)
  requests.add_wishes([:look_at(5)])
  expect served(edit requests, [:wanted, :under_way, :idle])
    == [(none, [], false), (none, [], false), (some(:rain_again), [:look_at(5)], false)]
}

test "without a picture, a tap only lets go, and just the slider's moves are kept" {
  var requests = Requests()
  requests.add_wishes([:press(vec2(0.5, 0.5)), :lift(true), :look_at(5), :skip_to_rain])
  expect requests.take_wishes_without_a_picture() == [:lift(false)]
  expect requests.take_wishes_without_a_picture() == []
  expect requests.take_wishes(:idle) == [:look_at(5)]
}
