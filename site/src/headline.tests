// What the bar says that the family is doing, and in what order.
import shading { Vec2, direction, vec2 }
import ./camp { Camp, Ribbon }
import ./day { Day }
import ./helpers/days { desk, grant, steppe }
import ./pieces { Adult }
import ./report { Report, as_time, words_about }
import ./sheet { Sheet }

fn day_with_a_tap(second: Int, at: Vec2, piece: Str) -> Day {
  var day = Day(desk)
  day.pass(F64(second), 1)
  grant(edit day, [:press(day.camp.sheet.uv(at)), :lift(true)])
  expect Report(day).asked_for == piece
  day
}

// Lives on until well after the day has ended, and returns each thing that the bar says.
fn all_that_is_said(edit day: Day) -> List<Text> {
  var said = List<Text>()
  for _ in 0..1500 {
    if said.last() != Report(day).doing { said.push(Report(day).doing) }
    day.pass(0.25, 1)
  }

  said
}

test "once the crown that was asked for is on its cart, the bar speaks of the poles" {
  var day = day_with_a_tap(150, vec2(0, -2.45), "the crown")
  day.pass(44.0, 1)
  expect Report(day).doing == "Drawing out the roof poles"
  expect not all_that_is_said(edit day).has("Lowering the crown")
}

test "after a rug that was asked for, the bar speaks of the poles, and then of the rugs again" {
  var day = day_with_a_tap(160, vec2(-1.6, 0.6), "a rug")
  day.pass(72.0, 1)
  expect Report(day).doing == "Drawing out the roof poles" and Report(day).loaded == 39
  expect all_that_is_said(edit day)[1..3] == ["Loading the chests and rugs", "Tying the last knots"]
}

test "the day is told in order, and each thing is said once" {
  var day = Day(each(steppe, desk))
  expect all_that_is_said(edit day) == [
    "Taking a last look",
    "Unwinding the ropes",
    "Sliding off the roof felts",
    "Unwrapping the walls",
    "Drawing out the roof poles",
    "Lowering the crown",
    "Folding the lattice walls",
    "Loading the chests and rugs",
    "Tying the last knots",
    "Here comes the rain",
    "The rain has passed",
  ]
}

test "left alone, the day ends on time" {
  var day = Day(desk)
  day.pass(600.0, 1)
  expect day.camp.last_knot().map(tick => as_time(tick / 60)) == "4:22"
  expect day.camp.is_at_rest() and as_time(day.camp.ticks / 60) == "5:08"
}

table is_about(words: Str, kind: Kind) -> Bool {
  "Unwinding the ropes"         | :rope               => true
  "Sliding off the roof felts"  | :flap or :roof_felt => true
  "Unwrapping the walls"        | :wall_felt          => true
  "Drawing out the roof poles"  | :pole               => true
  "Lowering the crown"          | :crown              => true
  "Taking out the door"         | :door               => true
  "Folding the lattice walls"   | :lattice            => true
  "Carrying out the stove"      | :stove              => true
  "Loading the chests and rugs" | :chest or :rug      => true
  _                             | _                   => false
}

// What the bar says on one tick, and what each grown-up has in hand.
data Glance { words: Text, loads: List<Kind?> }

// The viewer waits for some quarters of a second, and then asks for a piece of some kind.
data Request { after: u8, kind: Kind, number: u8 }

fn watch_the_work(edit camp: Camp, requests: [Request]) -> List<Glance> {
  var glances = List<Glance>(), asked = 0, waited = 0
  while camp.progress() < 1 {
    if not camp.is_looking() {
      loads = Adult.all.map(adult => camp.yard.packing.carried_by(adult).first()?.kind)
      glances.push(Glance { words: words_about(camp), loads })
    }

    if requests.get(asked) is some(request) and waited >= Int(request.after) * 15 {
      first = camp.yard.packing.pieces.count(piece => Int(piece.kind) < Int(request.kind))
      camp.apply(:ask_for(Ribbon {
        id: first + request.number % request.kind.count,
        at: Vec2.zero(),
      }))

      (asked, waited) = (asked + 1, 0)
    }

    camp.tick()
    waited += 1
  }

  glances
}

test "whatever is asked for, the bar names somebody's work, and holds still for three seconds" (
  shape: u8,
  side: u8,
  requests: [Request; 10],
) {
  set_time_limit(5m)
  var camp = Camp(Sheet(F32(shape) / 100), direction(F32(side)) * 20, 0, side)
  var glances = watch_the_work(edit camp, requests)

  // Someone whose hands are empty is going for whatever they pick up next.
  for tick in reverse 0..glances.size - 1 {
    for who in 0..5 {
      if glances[tick].loads[who] is none {
        glances[tick].loads[who] = glances[tick + 1].loads[who]
      }
    }
  }

  var first_said = 0, last_true = -1000
  for tick, glance in glances {
    if glance.words != glances[first_said].words {
      expect tick - first_said >= 3 * 60
      (first_said, last_true) = (tick, -1000)
    }

    if glance.loads.any(load => load is some(kind) and is_about(glance.words, kind)) {
      last_true = tick
    }

    expect tick - last_true <= 3 * 60
  }
}
