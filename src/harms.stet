// A slide that isn't listed goes to the client unseen. These are the harms that it's safe from,
// worded from the owner's side, as a check on the concerns that reasons.stet defines.

part proofs/harms

import ./attention { Concern }
import ./promises
import ./reasons { falls_behind, is_hidden, is_left_behind, overlap_more, overrun }
import ./slide_move { SlideMove }
import ./terms {
  area_in_both, format_at, is_blank, is_inside, is_set_loose_at, place_of, shape_at, shows,
  smaller_area, target_at,
}
import ./theme { Frame }

// To rule out another harm, add it here, and `attention.review` has to prove it.
pub spec fn is_harmless(moved: SlideMove) -> Bool {
  (was, now) = (moved.was, moved.now)
  keeps_hidden(moved)
    and keeps_order(moved)
    and keeps_labels(moved)
    and keeps_text_on_slide(moved)
    and if promises.slide_follows_rules(was.slide, was.theme, now.slide, now.theme, moved.rules) {
      is_as_asked(moved)
    }
}

// Whatever was hidden on the slide is hidden still.
spec fn keeps_hidden(moved: SlideMove) -> Bool {
  every at: Int, run: Int {
    if is_hidden(moved.was, at, run) { is_hidden(moved.now, at, run) }
  }
}

// No two shapes have changed places unasked.
spec fn keeps_order(moved: SlideMove) -> Bool {
  every first: Int, second: Int { not falls_behind(moved, first, second) }
}

// No chart has left a label behind.
spec fn keeps_labels(moved: SlideMove) -> Bool {
  every at: Int, chart: Int { not is_left_behind(moved, at, chart) }
}

// Text that ended above the slide's bottom edge still does.
spec fn keeps_text_on_slide(moved: SlideMove) -> Bool {
  every at: Int {
    if shows(moved, at)
        and shape_at(moved.was, at).content is :text(old_runs)
        and shape_at(moved.now, at).content is :text(runs)
        and overrun(old_runs, format_at(moved.was, at), 1000) == 0 {
      overrun(runs, format_at(moved.now, at), 1000) == 0
    }
  }
}

// The slide is on the layout that the rules give it, and each shape that isn't blank is where they
// send it. Unlike `promises.slide_follows_rules`, this accepts no excuse.
spec fn is_as_asked(moved: SlideMove) -> Bool {
  (if moved.rules.layouts.get(moved.was.slide.layout) is some(rule) {
    moved.now.slide.layout == rule.to
  })
    and every at in 0..min(moved.was.slide.shapes.size, moved.now.slide.shapes.size) {
      (if is_set_loose_at(moved, at) { shape_at(moved.now, at).place is :loose(_) })
        and if target_at(moved, at) is some(target) {
          place_of(shape_at(moved.now, at)) == target or is_blank(shape_at(moved.was, at).content)
        }
    }
}

// A shape that was at least half clear of another can't be buried without that counting.
pub proof fn burial_counts(old_a: Frame, old_b: Frame, a: Frame, b: Frame) {
  require 2 * area_in_both(old_a, old_b) <= smaller_area(old_a, old_b)
  require is_inside(a, b) or is_inside(b, a)
  claim overlap_more(old_a, old_b, a, b)

  prove area_in_both(a, b) == smaller_area(a, b)
}
