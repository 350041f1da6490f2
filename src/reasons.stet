// When a slide needs attention. The claims of the code that finds the concerns and prints the list
// use these definitions, and so does harms.stet. The sections follow README.md's "What gets a slide
// listed", and each has its concern first. The words that they share are in terms.stet.
//
// This is written from NOTES.md. Of the program's code it calls just the two measures, `contrast`
// and `paragraphs`, which are tested.
//
// A definition that's `opaque` means just what it says, but the prover looks inside it last. The
// five here hold a search or a product of unknowns, which few proofs need to open. The others,
// such as the proof of the printed list, are quicker if they leave it shut.

import ./attention { Concern }
import ./deck { Deck, Run, Slide }
import ./legibility { Paragraph, contrast, paragraphs }
import ./rules { Rules }
import ./slide_move { SlideMove, ThemedSlide }
import ./style { Color }
import ./terms {
  area_in_both, background_of, comes_before, fills, format_at, is_set_loose_at, layout_of,
  master_frame, move_at, place_of, role_of, shape_at, share_area, shows, smaller_area, target_at,
}
import ./theme { Format, Frame, Layout, Master, Placeholder, Role }

// --- The list has exactly the true concerns ---

pub spec fn is_review_of(review: [List<Concern>], before: Deck, after: Deck, rules: Rules) -> Bool {
  review.size == before.slides.size == after.slides.size and every at in 0..review.size {
    are_concerns_of(review[at], move_at(before, after, rules, at))
  }
}

// The list has every concern that's true of the slide, and no other.
pub spec fn are_concerns_of(concerns: [Concern], moved: SlideMove) -> Bool {
  every concern: Concern {
    concerns.has(concern)
      == (is_misplaced(concern, moved)
        or looks_worse(concern, moved)
        or is_left_empty(concern, moved))
  }
}

// Whether the concern is true of where its shape went.
pub spec fn is_misplaced(concern: Concern, moved: SlideMove) -> Bool {
  match concern {
    :unplaced(at) => is_unplaced(moved, at)
    :role_changed(at, from, to) => changes_role(moved, at, from, to)
    else => false
  }
}

// Whether the concern is true of how its shape looks.
pub spec fn looks_worse(concern: Concern, moved: SlideMove) -> Bool {
  match concern {
    :overlap(at, behind) => first_covered(moved, at, behind)
    :changed_places(at, earlier) => first_changed_places(moved, at, earlier)
    :left_behind(at, chart) => first_left_behind(moved, at, chart)
    :low_contrast(at) => fades(moved, at)
    :hidden_text_shows(at) => comes_to_show(moved, at)
    :text_overflows(at) => text_overflows(moved, at)
    :chart_shrank(at) => chart_shrinks(moved, at)
    else => false
  }
}

// --- A shape has no placeholder, or one of another role ---

// Here and below, what the rules ask for isn't a concern.
spec fn is_unplaced(moved: SlideMove, at: Int) -> Bool {
  shows(moved, at)
    and shape_at(moved.was, at).place is :placeholder(_)
    and shape_at(moved.now, at).place is :loose(_)
    and not is_set_loose_at(moved, at)
}

spec fn changes_role(moved: SlideMove, at: Int, from: Role, to: Role) -> Bool {
  shows(moved, at)
    and role_of(shape_at(moved.was, at), layout_of(moved.was)) == from
    and role_of(shape_at(moved.now, at), layout_of(moved.now)) == to
    and trades_role(from, to)
    and not (target_at(moved, at) is some(target) and place_of(shape_at(moved.now, at)) == target)
}

spec fn trades_role(from: Role, to: Role) -> Bool {
  from != to and (from is :subtitle | :caption or to is :subtitle | :caption)
}

// --- Two shapes overlap more ---

// Of the shapes that `at` newly covers, `behind` is the first.
pub spec fn first_covered(moved: SlideMove, at: Int, behind: Int) -> Bool {
  opaque

  newly_covers(moved, at, behind)
    and every other in 0..behind { not newly_covers(moved, at, other) }
}

pub spec fn newly_covers(moved: SlideMove, at: Int, behind: Int) -> Bool {
  behind < at
    and shows(moved, at)
    and shows(moved, behind)
    and overlap_more(
      format_at(moved.was, at).frame,
      format_at(moved.was, behind).frame,
      format_at(moved.now, at).frame,
      format_at(moved.now, behind).frame,
    )
}

// The frames didn't overlap and now do, or their share is at least the old one plus a tenth. A
// share is `area_in_both / smaller_area`, and both sides are multiplied by their divisors.
pub spec fn overlap_more(old_a: Frame, old_b: Frame, a: Frame, b: Frame) -> Bool {
  opaque

  old_whole = smaller_area(old_a, old_b)
  (share_area(a, b) and not share_area(old_a, old_b))
    or area_in_both(a, b) * 10 * old_whole
      >= (10 * area_in_both(old_a, old_b) + old_whole) * smaller_area(a, b)
}

// --- Two shapes change places ---

// Of the shapes before `at` on the slide, `earlier` is the first that it has changed places with.
pub spec fn first_changed_places(moved: SlideMove, at: Int, earlier: Int) -> Bool {
  opaque

  earlier < at
    and change_places(moved, at, earlier)
    and every other in 0..earlier { not change_places(moved, at, other) }
}

pub spec fn change_places(moved: SlideMove, a: Int, b: Int) -> Bool {
  falls_behind(moved, a, b) or falls_behind(moved, b, a)
}

// Shape `first` came before shape `second` and now comes after it, and the rules don't name both.
pub spec fn falls_behind(moved: SlideMove, first: Int, second: Int) -> Bool {
  has_order(moved, first)
    and has_order(moved, second)
    and (target_at(moved, first) is none or target_at(moved, second) is none)
    and comes_before(format_at(moved.was, first).frame, format_at(moved.was, second).frame)
    and comes_before(format_at(moved.now, second).frame, format_at(moved.now, first).frame)
}

// Shape `at` isn't blank, is in a placeholder in both decks, and wasn't a title, a caption or a
// footer.
pub spec fn has_order(moved: SlideMove, at: Int) -> Bool {
  shows(moved, at)
    and role_of(shape_at(moved.was, at), layout_of(moved.was)) is some(role)
    and role is :subtitle | :body | :chart | :content
    and shape_at(moved.now, at).place is :placeholder(_)
}

// --- A label is left behind ---

// Of the charts that have left shape `at` behind, `chart` is the first on the slide.
pub spec fn first_left_behind(moved: SlideMove, at: Int, chart: Int) -> Bool {
  opaque

  is_left_behind(moved, at, chart)
    and every other in 0..chart { not is_left_behind(moved, at, other) }
}

// Shape `at` is text that hasn't moved, and at least half of it lay on shape `chart`, which has.
pub spec fn is_left_behind(moved: SlideMove, at: Int, chart: Int) -> Bool {
  if not shows(moved, at) or not shows(moved, chart) { return false }
  label = format_at(moved.was, at).frame
  under = format_at(moved.was, chart).frame
  shape_at(moved.now, at).content is :text(_)
    and shape_at(moved.now, chart).content is :chart(_)
    and format_at(moved.now, at).frame == label
    and format_at(moved.now, chart).frame != under
    and 2 * area_in_both(label, under) >= label.width * label.height
}

// --- Text becomes faint ---

pub spec fn fades(moved: SlideMove, at: Int) -> Bool {
  if not shows(moved, at) { return false }
  (old_color, color) = (format_at(moved.was, at).look.color, format_at(moved.now, at).look.color)
  (:text(old_runs), :text(runs)) = (
    shape_at(moved.was, at).content,
    shape_at(moved.now, at).content,
  ) else return is_fainter(moved, old_color, color)

  any run in 0..min(old_runs.size, runs.size) {
    not runs[run].text.is_blank()
      and is_fainter(
        moved,
        old_runs[run].style.color else old_color,
        runs[run].style.color else color,
      )
  }
}

spec fn is_fainter(moved: SlideMove, old_color: Color, color: Color) -> Bool {
  ratio = contrast(color, background_of(moved.now))
  ratio < 3.0 and ratio < contrast(old_color, background_of(moved.was))
}

// --- Hidden text shows ---

pub spec fn comes_to_show(moved: SlideMove, at: Int) -> Bool {
  any run: Int {
    is_hidden(moved.was, at, run) and not is_hidden(moved.now, at, run)
  }
}

// Shape `at` has this run, which isn't blank and has exactly its slide's background color. A
// chart's labels are its run 0.
pub spec fn is_hidden(themed: ThemedSlide, at: Int, run: Int) -> Bool {
  shape = themed.slide.shapes.get(at) else return false
  color = format_at(themed, at).look.color
  :text(runs) = shape.content else return run == 0 and color == background_of(themed)
  0 <= run < runs.size
    and not runs[run].text.is_blank()
    and (runs[run].style.color else color) == background_of(themed)
}

// --- Text overflows further ---

pub spec fn text_overflows(moved: SlideMove, at: Int) -> Bool {
  shows(moved, at)
    and shape_at(moved.was, at).content is :text(old_runs)
    and shape_at(moved.now, at).content is :text(runs)
    and overflows(old_runs, format_at(moved.was, at), runs, format_at(moved.now, at))
}

pub spec fn overflows(old_runs: [Run], was: Format, runs: [Run], now: Format) -> Bool {
  opaque

  overrun(runs, now, now.frame.y + now.frame.height)
      > overrun(old_runs, was, was.frame.y + was.frame.height)
    or overrun(runs, now, 1000) > overrun(old_runs, was, 1000)
}

// How far text that starts at its frame's top runs past a line across the slide. That's given in
// thousandths of the slide's height, each of which is 54 hundredths of a point.
pub spec fn overrun(runs: [Run], format: Format, line: Int) -> Int {
  max(format.frame.y * 54 + height_of(paragraphs(runs, format.look), format.frame) - line * 54, 0)
}

// A line is 1.2 times as high as its size, which is in tenths of a point.
pub spec fn height_of(text: [Paragraph], frame: Frame) -> Int {
  text.sum(each => lines_needed(each.width, frame) * each.font_size * 12)
}

// Lengths of text are in hundredths of a point, and a thousandth of the slide's width is 96 of
// them.
spec fn lines_needed(width: Int, frame: Frame) -> Int { max(width.ceil_div(96 * frame.width), 1) }

// --- A chart loses most of its room ---

pub spec fn chart_shrinks(moved: SlideMove, at: Int) -> Bool {
  shows(moved, at)
    and shape_at(moved.now, at).content is :chart(_)
    and is_under_half(format_at(moved.was, at).frame, format_at(moved.now, at).frame)
}

spec fn is_under_half(was: Frame, now: Frame) -> Bool {
  2 * now.width * now.height < was.width * was.height
}

// --- More is left empty ---

pub spec fn is_left_empty(concern: Concern, moved: SlideMove) -> Bool {
  concern is :left_empty(name)
    and holes(moved.now).has(name)
    and (holes(moved.now).size > holes(moved.was).size
      or area_of_holes(moved.now) >= area_of_holes(moved.was) + 1000 * 1000 / 5)
}

pub spec fn holes(themed: ThemedSlide) -> [Text] {
  layout_of(themed).placeholders
    .entry_list()
    .filter(entry => is_hole(entry.key, entry.value, themed.slide))
    .map(entry => entry.key)
}

spec fn is_hole(name: Text, placeholder: Placeholder, slide: Slide) -> Bool {
  placeholder.role != :footer and not any shape in slide.shapes { fills(shape, name) }
}

pub spec fn area_of_holes(themed: ThemedSlide) -> Int {
  holes(themed).sum(name => area_given(name, layout_of(themed), themed.theme.master))
}

// The area that the layout gives this placeholder, whatever a blank shape in it may override.
pub spec fn area_given(name: Text, layout: Layout, master: Master) -> Int {
  placeholder = layout.placeholders.get(name) else return 0
  frame = placeholder.frame else master_frame(master, placeholder.role)
  frame.width * frame.height
}
