// When a slide needs attention, for the claims in attention.stet. This is written from NOTES.md. Of
// the program's code it calls just the two measures, `contrast` and `paragraphs`, which are
// tested.

import ./attention { Concern }
import ./deck { Content, Deck, Run, Shape, Slide }
import ./legibility { Paragraph, contrast, paragraphs }
import ./rules { Rules }
import ./slide_move { SlideMove, ThemedSlide }
import ./style { Color, Look }
import ./terms {
  area_in_both, background_of, comes_before, fills, format_at, is_blank, is_set_loose, layout_of,
  master_frame, move_at, place_of, role_of, share_area, smaller_area, target_of,
}
import ./theme { Format, Frame, Layout, Master, Placeholder, Role }

// There's a shape `at`, and it has something to see.
pub spec fn shows(moved: SlideMove, at: Int) -> Bool {
  0 <= at < min(moved.was.slide.shapes.size, moved.now.slide.shapes.size)
    and not is_blank(moved.now.slide.shapes[at].content)
}

spec fn trades_role(from: Role, to: Role) -> Bool {
  from != to and (from is :subtitle | :caption or to is :subtitle | :caption)
}

spec fn is_in_named_pair(moved: SlideMove, at: Int) -> Bool {
  require shows(moved, at)

  target_of(moved.was.slide.shapes[at], moved.was.slide, moved.rules) is some(target)
    and place_of(moved.now.slide.shapes[at]) == target
}

// What the rules ask for isn't a concern.
pub spec fn is_misplaced(concern: Concern, moved: SlideMove) -> Bool {
  match concern {
    :unplaced(at) => shows(moved, at)
      and moved.was.slide.shapes[at].place is :placeholder(_)
      and moved.now.slide.shapes[at].place is :loose(_)
      and not is_set_loose(
        moved.was.slide.shapes[at],
        moved.was.slide,
        moved.was.theme,
        moved.rules,
      )
    :role_changed(at, old_role, new_role) => shows(moved, at)
      and role_of(moved.was.slide.shapes[at], layout_of(moved.was)) == old_role
      and role_of(moved.now.slide.shapes[at], layout_of(moved.now)) == new_role
      and trades_role(old_role, new_role)
      and not is_in_named_pair(moved, at)
    else => false
  }
}

// The frames didn't overlap and now do, or their share is at least the old one plus a tenth. A
// share is `area_in_both / smaller_area`, and both sides are multiplied by their divisors.
pub spec fn overlap_more(old_a: Frame, old_b: Frame, a: Frame, b: Frame) -> Bool {
  opaque

  old_whole = smaller_area(old_a, old_b)
  (share_area(a, b) and not share_area(old_a, old_b))
    or area_in_both(a, b) * 10 * old_whole
      >= (10 * area_in_both(old_a, old_b) + old_whole) * smaller_area(a, b)
}

pub spec fn newly_covers(at: Int, behind: Int, moved: SlideMove) -> Bool {
  behind < at
    and shows(moved, at)
    and shows(moved, behind)
    and overlap_more(
      format_at(moved.was, at).frame,
      format_at(moved.was, behind).frame,
      format_at(moved.now, at).frame,
      format_at(moved.now, behind).frame,
    )
}

// Of the shapes that `at` newly covers, `behind` is the first.
pub spec fn first_covered(at: Int, behind: Int, moved: SlideMove) -> Bool {
  opaque

  newly_covers(at, behind, moved)
    and every other in 0..behind { not newly_covers(at, other, moved) }
}

// Shape `at` isn't blank, is in a placeholder in both decks, and wasn't a title, a caption or a
// footer.
pub spec fn has_order(moved: SlideMove, at: Int) -> Bool {
  shows(moved, at)
    and role_of(moved.was.slide.shapes[at], layout_of(moved.was)) is some(role)
    and role is :subtitle | :body | :chart | :content
    and moved.now.slide.shapes[at].place is :placeholder(_)
}

// Shape `first` came before shape `second` and now comes after it, and the rules don't name both.
pub spec fn falls_behind(first: Int, second: Int, moved: SlideMove) -> Bool {
  has_order(moved, first)
    and has_order(moved, second)
    and (target_of(moved.was.slide.shapes[first], moved.was.slide, moved.rules) is none
      or target_of(moved.was.slide.shapes[second], moved.was.slide, moved.rules) is none)
    and comes_before(format_at(moved.was, first).frame, format_at(moved.was, second).frame)
    and comes_before(format_at(moved.now, second).frame, format_at(moved.now, first).frame)
}

pub spec fn change_places(a: Int, b: Int, moved: SlideMove) -> Bool {
  falls_behind(a, b, moved) or falls_behind(b, a, moved)
}

// Of the shapes before `at` on the slide, `earlier` is the first that it has changed places with.
pub spec fn first_changed_places(at: Int, earlier: Int, moved: SlideMove) -> Bool {
  opaque

  earlier < at
    and change_places(at, earlier, moved)
    and every other in 0..earlier { not change_places(at, other, moved) }
}

// Shape `at` is text that hasn't moved, and at least half of it lay on shape `chart`, which has.
pub spec fn is_left_behind(at: Int, chart: Int, moved: SlideMove) -> Bool {
  if not shows(moved, at) or not shows(moved, chart) { return false }
  label = format_at(moved.was, at).frame
  under = format_at(moved.was, chart).frame
  moved.now.slide.shapes[at].content is :text(_)
    and moved.now.slide.shapes[chart].content is :chart(_)
    and format_at(moved.now, at).frame == label
    and format_at(moved.now, chart).frame != under
    and 2 * area_in_both(label, under) >= label.width * label.height
}

// Of the charts that have left shape `at` behind, `chart` is the first on the slide.
pub spec fn first_left_behind(at: Int, chart: Int, moved: SlideMove) -> Bool {
  opaque

  is_left_behind(at, chart, moved)
    and every other in 0..chart { not is_left_behind(at, other, moved) }
}

spec fn is_fainter(old_ratio: F64, ratio: F64) -> Bool { ratio < 3.0 and ratio < old_ratio }

pub spec fn fades(
  was: Content,
  old_look: Look,
  old_background: Color,
  now: Content,
  look: Look,
  background: Color,
) -> Bool {
  (:text(old_runs), :text(runs)) = (was, now) else return is_fainter(
    contrast(old_look.color, old_background),
    contrast(look.color, background),
  )

  any at in 0..min(old_runs.size, runs.size) {
    not runs[at].text.is_blank()
      and is_fainter(
        contrast(old_runs[at].style.color else old_look.color, old_background),
        contrast(runs[at].style.color else look.color, background),
      )
  }
}

// Shape `at` has this run, which isn't blank and has exactly its slide's background color. A
// chart's labels are its run 0.
pub spec fn is_hidden(themed: ThemedSlide, at: Int, run: Int) -> Bool {
  shape = themed.slide.shapes.get(at) else return false
  color = format_at(themed, at).look.color
  :text(runs) = shape.content else return run == 0 and color == background_of(themed)
  0 <= run < runs.size
    and not runs[run].text.is_blank()
    and (runs[run].style.color else color) == background_of(themed)
}

// Lengths of text are in hundredths of a point, and a thousandth of the slide's width is 96 of
// them.
spec fn lines_needed(width: Int, frame: Frame) -> Int { max(width.ceil_div(96 * frame.width), 1) }

// A line is 1.2 times as high as its size, which is in tenths of a point.
pub spec fn height_of(text: [Paragraph], frame: Frame) -> Int {
  text.sum(each => lines_needed(each.width, frame) * each.font_size * 12)
}

// How far text that starts at its frame's top runs past a line across the slide. That's given in
// thousandths of the slide's height, each of which is 54 hundredths of a point.
pub spec fn overrun(runs: [Run], format: Format, line: Int) -> Int {
  max(format.frame.y * 54 + height_of(paragraphs(runs, format.look), format.frame) - line * 54, 0)
}

pub spec fn overflows(old_runs: [Run], was: Format, runs: [Run], now: Format) -> Bool {
  opaque

  overrun(runs, now, now.frame.y + now.frame.height)
      > overrun(old_runs, was, was.frame.y + was.frame.height)
    or overrun(runs, now, 1000) > overrun(old_runs, was, 1000)
}

spec fn is_under_half(was: Frame, now: Frame) -> Bool {
  2 * now.width * now.height < was.width * was.height
}

// Whether the concern is true of how its shape looks.
pub spec fn looks_worse(concern: Concern, moved: SlideMove) -> Bool {
  match concern {
    :overlap(at, behind) => first_covered(at, behind, moved)
    :changed_places(at, earlier) => first_changed_places(at, earlier, moved)
    :left_behind(at, chart) => first_left_behind(at, chart, moved)
    :low_contrast(at) => shows(moved, at)
      and fades(
        moved.was.slide.shapes[at].content,
        format_at(moved.was, at).look,
        background_of(moved.was),
        moved.now.slide.shapes[at].content,
        format_at(moved.now, at).look,
        background_of(moved.now),
      )
    :hidden_text_shows(at) => any run: Int {
      is_hidden(moved.was, at, run) and not is_hidden(moved.now, at, run)
    }
    :text_overflows(at) => shows(moved, at)
      and moved.was.slide.shapes[at].content is :text(old_runs)
      and moved.now.slide.shapes[at].content is :text(runs)
      and overflows(old_runs, format_at(moved.was, at), runs, format_at(moved.now, at))
    :chart_shrank(at) => shows(moved, at)
      and moved.now.slide.shapes[at].content is :chart(_)
      and is_under_half(format_at(moved.was, at).frame, format_at(moved.now, at).frame)
    else => false
  }
}

spec fn is_hole(name: Text, placeholder: Placeholder, slide: Slide) -> Bool {
  placeholder.role != :footer and not any shape in slide.shapes { fills(shape, name) }
}

pub spec fn holes(themed: ThemedSlide) -> [Text] {
  layout_of(themed).placeholders
    .entry_list()
    .filter(entry => is_hole(entry.key, entry.value, themed.slide))
    .map(entry => entry.key)
}

// The area that the layout gives this placeholder, whatever a blank shape in it may override.
pub spec fn area_given(name: Text, layout: Layout, master: Master) -> Int {
  placeholder = layout.placeholders.get(name) else return 0
  frame = placeholder.frame else master_frame(master, placeholder.role)
  frame.width * frame.height
}

pub spec fn area_of_holes(themed: ThemedSlide) -> Int {
  holes(themed).sum(name => area_given(name, layout_of(themed), themed.theme.master))
}

pub spec fn is_left_empty(concern: Concern, moved: SlideMove) -> Bool {
  concern is :left_empty(name)
    and holes(moved.now).has(name)
    and (holes(moved.now).size > holes(moved.was).size
      or area_of_holes(moved.now) >= area_of_holes(moved.was) + 1000 * 1000 / 5)
}

// The list has every concern that's true of the slide, and no other.
pub spec fn are_concerns_of(concerns: [Concern], moved: SlideMove) -> Bool {
  every concern: Concern {
    concerns.has(concern)
      == (is_misplaced(concern, moved)
        or looks_worse(concern, moved)
        or is_left_empty(concern, moved))
  }
}

pub spec fn is_review_of(review: [List<Concern>], before: Deck, after: Deck, rules: Rules) -> Bool {
  review.size == before.slides.size == after.slides.size and every at in 0..review.size {
    are_concerns_of(review[at], move_at(before, after, rules, at))
  }
}
