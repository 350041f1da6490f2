// What a move promises, for the claims in move.stet. This is written from the spec, and calls none
// of the program's code, so that one slip can't change both.

import ./deck { Content, Deck, Shape, Slide }

pub spec fn same_content(was: Content, now: Content) -> Bool {
  match was {
    :chart(_) => identical(now, was)
    :text(old_runs) => now is :text(runs)
      and runs.size == old_runs.size
      and every at in 0..runs.size { runs[at].text == old_runs[at].text }
  }
}

// The same shapes in the same order, so nothing is lost, repeated or added.
pub spec fn slide_keeps_content(was: Slide, now: Slide) -> Bool {
  now.notes == was.notes and now.shapes.size == was.shapes.size and every at in 0..was.shapes.size {
    same_content(was.shapes[at].content, now.shapes[at].content)
  }
}

pub spec fn keeps_content(before: Deck, after: Deck) -> Bool {
  after.slides.size == before.slides.size and every at in 0..before.slides.size {
    slide_keeps_content(before.slides[at], after.slides[at])
  }
}

pub spec fn has_every_used_layout(deck: Deck) -> Bool {
  every slide in deck.slides { deck.theme.layouts.has(slide.layout) }
}
