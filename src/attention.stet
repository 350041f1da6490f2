// Finds what a person should look at after a move, by comparing each slide with what it was.

import ./deck { Deck }
import ./harms
import ./legibility { Coloring }
import ./matching
import ./promises
import ./reasons
import ./rules { Rules }
import ./slide_move { SlideMove, ThemedSlide }
import ./terms
import ./theme { Format, Frame, Role, full_extent }

// A shape is given by its index on the slide.
pub type Concern =
  | unplaced(shape: Int)
  | role_changed(shape: Int, from: Role, to: Role)
  | overlap(shape: Int, behind: Int)
  | changed_places(shape: Int, earlier: Int)
  | left_behind(shape: Int, chart: Int)
  | low_contrast(shape: Int)
  | hidden_text_shows(shape: Int)
  | text_overflows(shape: Int)
  | chart_shrank(shape: Int)
  | left_empty(placeholder: Text)

// For loops over the shapes: the concern is about one that comes before `end`.
spec fn is_before(concern: Concern, end: Int) -> Bool {
  match concern {
    :unplaced(at) | :role_changed(at, _, _) | :overlap(at, _) => at < end
    :changed_places(at, _) | :left_behind(at, _) => at < end
    :low_contrast(at) | :hidden_text_shows(at) => at < end
    :text_overflows(at) | :chart_shrank(at) => at < end
    :left_empty(_) => false
  }
}

// What the rules ask for isn't a concern.
fn placement_concern(at: Int, moved: SlideMove) -> Concern? {
  shape = moved.was.slide.shapes[at]
  if shape.content.is_blank() { return none }
  old_name = try shape.placeholder_name()
  old_role = moved.was.slide.layout_in(moved.was.theme).placeholder(old_name).role
  choice = moved.rules.choice(moved.was.slide.layout, old_name, old_role)
  name = moved.now.slide.shapes[at].placeholder_name() else {
    return if choice is :loose { none } else { :unplaced(at) }
  }

  if choice is :sent_to(target) and target == name { return none }
  role = moved.now.slide.layout_in(moved.now.theme).placeholder(name).role
  if matching.fit(old_role, shape.content is :chart(_), role) == :substitute {
    :role_changed(at, old_role, role)
  } else {
    none
  }
}

fn placement_concerns(moved: SlideMove) -> List<Concern> {
  claim if promises.is_comparable(moved) {
    every concern: Concern { result.has(concern) == reasons.is_misplaced(concern, moved) }
  }

  var concerns = List<Concern>()
  for at in 0..moved.was.slide.shapes.size {
    invariant if promises.is_comparable(moved) {
      every concern: Concern {
        concerns.has(concern) == (is_before(concern, at) and reasons.is_misplaced(concern, moved))
      }
    }

    if placement_concern(at, moved) is some(concern) { concerns.push(concern) }
  }

  concerns
}

// Footers aren't counted, since an empty one leaves no hole.
fn empty_placeholders(themed: ThemedSlide) -> List<Text> {
  claim result == reasons.holes(themed)

  var filled = Set<Text>()
  for at, shape in themed.slide.shapes {
    invariant every name: Text {
      filled.has(name) == any index in 0..at { terms.fills(themed.slide.shapes[index], name) }
    }

    if shape.placeholder_name() is some(name) and not shape.content.is_blank() { filled.add(name) }
  }

  themed.slide.layout_in(themed.theme).placeholders
    .filter((name, placeholder) => placeholder.role != :footer and not filled.has(name))
    .keys()
}

// Returns the sum of the areas that the slide's layout gives these placeholders.
fn total_area(names: [Text], themed: ThemedSlide) -> Int {
  claim result
    == names.sum(name => reasons.area_given(name, terms.layout_of(themed), themed.theme.master))

  layout = themed.slide.layout_in(themed.theme)
  names.sum(name => layout.placeholder(name).format(themed.theme.master).frame.area())
}

fn emptiness_concerns(moved: SlideMove) -> List<Concern> {
  claim every concern: Concern { result.has(concern) == reasons.is_left_empty(concern, moved) }

  old_empty = empty_placeholders(moved.was)
  empty = empty_placeholders(moved.now)
  growth = total_area(empty, moved.now) - total_area(old_empty, moved.was)
  if empty.size <= old_empty.size and growth * 5 < full_extent * full_extent { return [] }
  empty.map(name => :left_empty(name))
}

spec fn are_formats_of(all: [Format], themed: ThemedSlide) -> Bool {
  all.size == themed.slide.shapes.size
    and every at in 0..all.size { all[at] == terms.format_at(themed, at) }
}

fn formats(themed: ThemedSlide) -> List<Format> {
  claim are_formats_of(result, themed)

  themed.slide.shapes.map(
    shape => shape.format(themed.slide.layout_in(themed.theme), themed.theme.master)
  )
}

// Two frames' share is the part of the smaller one that they have in common. They newly overlap if
// they didn't before, or if their share has grown by a tenth.
fn newly_overlap(old_a: Frame, old_b: Frame, a: Frame, b: Frame) -> Bool {
  claim result == reasons.overlap_more(old_a, old_b, a, b)

  // Every pair on a slide comes here, and loose shapes never move, so this saves most of the work.
  if a == old_a and b == old_b { return false }
  if not a.overlaps(b) { return false }
  if not old_a.overlaps(old_b) { return true }

  // The shares are put over a common denominator, so that nothing is rounded.
  old_smaller = min(old_a.area(), old_b.area())
  smaller = min(a.area(), b.area())
  growth = a.common_area(b) * old_smaller - old_a.common_area(old_b) * smaller
  growth * 10 >= old_smaller * smaller
}

// Returns, for each shape, the first one behind it that it newly overlaps.
fn new_overlaps(moved: SlideMove, old_formats: [Format], new_formats: [Format]) -> List<Int?> {
  proved require are_formats_of(old_formats, moved.was) and are_formats_of(new_formats, moved.now)
  claim result.size == moved.now.slide.shapes.size and every at in 0..result.size, behind: Int {
    (result[at] == behind) == reasons.first_covered(moved, at, behind)
  }

  is_visible = moved.now.slide.shapes.map(shape => not shape.content.is_blank())
  List.filled_by(moved.now.slide.shapes.size, at => {
    if not is_visible[at] { return none }
    (old_frame, frame) = (old_formats[at].frame, new_formats[at].frame)
    for other in 0..at {
      invariant every done in 0..other { not reasons.newly_covers(moved, at, done) }

      if is_visible[other]
          and newly_overlap(old_frame, old_formats[other].frame, frame, new_formats[other].frame) {
        return other
      }
    }

    none
  })
}

// A shape whose place in the reading order matters, with its frames before and after the move.
data Ordered { was: Frame, now: Frame, is_named: Bool }

// If the rules name both, they asked for it.
fn have_changed_places(first: Ordered?, second: Ordered?) -> Bool {
  (some(a), some(b)) = (first, second) else return false
  if a.is_named and b.is_named { return false }
  (a.was.comes_before(b.was) and b.now.comes_before(a.now))
    or (b.was.comes_before(a.was) and a.now.comes_before(b.now))
}

// Returns, for each shape, the first earlier one that it has changed places with.
fn changes_of_place(moved: SlideMove, old_formats: [Format], new_formats: [Format]) -> List<Int?> {
  proved require are_formats_of(old_formats, moved.was) and are_formats_of(new_formats, moved.now)
  claim result.size == moved.now.slide.shapes.size and every at in 0..result.size, earlier: Int {
    (result[at] == earlier) == reasons.first_changed_places(moved, at, earlier)
  }

  var ordered = List<Ordered?>()
  for at, shape in moved.now.slide.shapes {
    invariant ordered.size == at and every index in 0..at {
      (ordered[index] is not none) == reasons.has_order(moved, index)
        and if ordered[index] is some(each) {
          each.was == terms.format_at(moved.was, index).frame
            and each.now == terms.format_at(moved.now, index).frame
            and each.is_named
              == (terms.target_of(moved.was.slide.shapes[index], moved.was.slide, moved.rules)
                is not none)
        }
    }

    ordered.push(none)
    if shape.content.is_blank() or shape.place is :loose(_) { continue }
    name = moved.was.slide.shapes[at].placeholder_name() else continue
    role = moved.was.slide.layout_in(moved.was.theme).placeholder(name).role
    if role is :title | :caption | :footer { continue }
    ordered[at] = Ordered {
      was: old_formats[at].frame,
      now: new_formats[at].frame,
      is_named: moved.rules.choice(moved.was.slide.layout, name, role) is :sent_to(_),
    }
  }

  prove every a in 0..ordered.size, b in 0..ordered.size {
    have_changed_places(ordered[a], ordered[b]) == reasons.change_places(moved, a, b)
  }

  List.filled_by(ordered.size, at => {
    later = try ordered[at]
    ordered[..at].find_where(earlier => have_changed_places(later, earlier))
  })
}

// Returns, for each piece of text that stayed where it was, the first chart that has moved from
// under at least half of it.
fn departed_charts(moved: SlideMove, old_formats: [Format], new_formats: [Format]) -> List<Int?> {
  proved require are_formats_of(old_formats, moved.was) and are_formats_of(new_formats, moved.now)
  claim result.size == moved.now.slide.shapes.size and every at in 0..result.size, chart: Int {
    (result[at] == chart) == reasons.first_left_behind(moved, at, chart)
  }

  moved_charts = List
    .filled_by(moved.now.slide.shapes.size, at => at)
    .filter(
      at => moved.now.slide.shapes[at].content is :chart(_)
        and new_formats[at].frame != old_formats[at].frame
    )

  List.filled_by(moved.now.slide.shapes.size, at => {
    content = moved.now.slide.shapes[at].content
    label = old_formats[at].frame
    if content is :chart(_) or content.is_blank() or new_formats[at].frame != label { return none }
    moved_charts.first_where(
      chart => label.common_area(old_formats[chart].frame) * 2 >= label.area()
    )
  })
}

// Only what the move made worse is listed, since the rest was there in the original.
fn appearance_concerns(moved: SlideMove) -> List<Concern> {
  claim if promises.slide_keeps_content(moved.was.slide, moved.now.slide) {
    every concern: Concern { result.has(concern) == reasons.looks_worse(concern, moved) }
  }

  old_formats = formats(moved.was)
  new_formats = formats(moved.now)
  old_background = moved.was.slide.background_in(moved.was.theme)
  background = moved.now.slide.background_in(moved.now.theme)
  overlapped = new_overlaps(moved, old_formats, new_formats)
  changed_with = changes_of_place(moved, old_formats, new_formats)
  departed = departed_charts(moved, old_formats, new_formats)
  var concerns = List<Concern>()
  for at, shape in moved.now.slide.shapes {
    invariant if promises.slide_keeps_content(moved.was.slide, moved.now.slide) {
      every concern: Concern {
        concerns.has(concern) == (is_before(concern, at) and reasons.looks_worse(concern, moved))
      }
    }

    old_content = moved.was.slide.shapes[at].content
    old_format = old_formats[at]
    new_format = new_formats[at]
    if shape.content.is_blank() { continue }

    if overlapped[at] is some(behind) { concerns.push(:overlap(at, behind)) }
    if changed_with[at] is some(earlier) { concerns.push(:changed_places(at, earlier)) }
    if departed[at] is some(chart) { concerns.push(:left_behind(at, chart)) }

    old_coloring = Coloring.of(old_content, old_format.look, old_background)
    coloring = Coloring.of(shape.content, new_format.look, background)
    prove if promises.slide_keeps_content(moved.was.slide, moved.now.slide) {
      legibility.has_faded(old_coloring, coloring) == reasons.looks_worse(:low_contrast(at), moved)
    }

    if legibility.has_faded(old_coloring, coloring) { concerns.push(:low_contrast(at)) }

    prove if promises.slide_keeps_content(moved.was.slide, moved.now.slide) {
      legibility.has_come_to_show(old_coloring, coloring)
        == reasons.looks_worse(:hidden_text_shows(at), moved)
    }

    if legibility.has_come_to_show(old_coloring, coloring) { concerns.push(:hidden_text_shows(at)) }

    if (old_content, shape.content) is (:text(old_runs), :text(runs)) {
      if legibility.overflows_further(old_runs, old_format, runs, new_format) {
        prove reasons.looks_worse(:text_overflows(at), moved)
        concerns.push(:text_overflows(at))
      }
    } else if new_format.frame.area() * 2 < old_format.frame.area() {
      prove if promises.slide_keeps_content(moved.was.slide, moved.now.slide) {
        reasons.looks_worse(:chart_shrank(at), moved)
      }

      concerns.push(:chart_shrank(at))
    }
  }

  concerns
}

fn slide_concerns(moved: SlideMove) -> List<Concern> {
  claim if promises.is_comparable(moved) { reasons.are_concerns_of(result, moved) }

  placement_concerns(moved) + appearance_concerns(moved) + emptiness_concerns(moved)
}

// Returns each slide's concerns. `after` is what the move made of `before`.
pub fn review(before: Deck, after: Deck, rules: Rules = Rules {}) -> List<List<Concern>> {
  require after.slides.size == before.slides.size
  claim result.size == before.slides.size
  claim if promises.are_comparable(before, after) {
    reasons.is_review_of(result, before, after, rules)
  }

  claim every at in 0..result.size {
    if promises.are_comparable(before, after) and result[at].is_empty() {
      harms.is_harmless(terms.move_at(before, after, rules, at))
    }
  } by {
    harms.no_concern_no_harm(result[at], terms.move_at(before, after, rules, at))
  }

  List.filled_by(before.slides.size, at => slide_concerns(SlideMove {
    was: ThemedSlide { slide: before.slides[at], theme: before.theme },
    now: ThemedSlide { slide: after.slides[at], theme: after.theme },
    rules,
  }))
}
