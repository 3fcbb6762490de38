// What the viewer has asked for, from when it's asked until a frame can see to it.
import ./day { Change, Wish }

// A save is `wanted` until the picture is whole, and then `under_way` while its file is made.
pub type Saving = idle | wanted | under_way

type Request = change | wishes | next_camp

// A save is of the moment that it was asked for in, so everything waits until that's been drawn. If
// the GPU goes while the file is made, it has to be drawn again, so nothing is discarded meanwhile.
// Wishes that come after a change are meant for the changed day.
table has_to_wait(request: Request, saving: Saving, is_change_waiting: Bool) -> Bool {
  _                     | :wanted    | _    => true
  :change or :next_camp | :under_way | _    => true
  :wishes               | _          | true => true
  _                     | _          | _    => false
}

// `camp` is the number of the camp that the viewer wants to be in.
pub type Requests { change: Change? = none, wishes: List<Wish> = [], camp: Int = 1 }

pub fn Requests.new() -> Requests { Requests {} }

pub fn Requests.add_wishes(edit self, wishes: [Wish]) { @wishes.extend(wishes) }

// Any wishes that are still waiting were meant for the day as it was.
pub fn Requests.add_change(edit self, change: Change) { (@change, @wishes) = (change, []) }

pub fn Requests.add_next_camp(edit self) { @camp += 1 }

fn Requests.holds_back(self, request: Request, saving: Saving) -> Bool {
  has_to_wait(request, saving, @change is not none)
}

pub fn Requests.take_change(edit self, saving: Saving) -> Change? {
  if @holds_back(:change, saving) { none } else { @change.take() }
}

pub fn Requests.take_wishes(edit self, saving: Saving) -> List<Wish> {
  if @holds_back(:wishes, saving) { [] } else { replace(edit @wishes, []) }
}

pub fn Requests.is_time_to_leave(self, camp: Int, saving: Saving) -> Bool {
  camp < @camp and not @holds_back(:next_camp, saving)
}

// A picture that isn't there can't be touched, but a press that began before still ends, without a
// tap. Only the slider's moves are kept until the picture is back.
pub fn Requests.take_wishes_without_a_picture(edit self) -> List<Wish> {
  has_let_go = @wishes.any(wish => wish is :lift(_))
  @wishes.retain(wish => wish is :look_at(_))
  if has_let_go { [:lift(false)] } else { [] }
}
