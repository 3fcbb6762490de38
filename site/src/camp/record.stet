// What a camp keeps, so that it can be lived again from an earlier moment.
part of camp

// A camp at some earlier tick. Its marks are only counted, since the later camp has them all.
pub type Bookmark { unmarked: Camp, mark_count: Size }

pub fn Camp.bookmark(self) -> Bookmark {
  Bookmark { unmarked: Camp { ..self, marks: [] }, mark_count: @marks.size }
}

pub fn Camp.back_at(self, bookmark: Bookmark) -> Camp {
  Camp { ..bookmark.unmarked, marks: @marks[..bookmark.mark_count] }
}

// Lives one more tick just as it was lived on the way to `later`.
pub fn Camp.retrace(edit self, later: Camp) {
  if later.deeds.get(@ticks) is some(deeds) {
    for deed in deeds { @apply(deed) }
  }

  @tick()
}

// The family still leaves marks in the rain. These are the ones that a beat found on the paper.
pub fn Camp.marks_by(self, beat: Int) -> [Mark] { @marks[..@mark_counts[beat - 1]] }
