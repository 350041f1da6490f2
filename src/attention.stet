// Finds what a person should look at after a move, by comparing each slide with what it was.

import ./deck { Deck, Slide }
import ./legibility
import ./matching
import ./promises
import ./reasons
import ./rules { Rules }
import ./theme { Format, Frame, Role, Theme, full_extent }

// A shape is given by its index on the slide.
pub type Concern =
  | unplaced(shape: Int)
  | role_changed(shape: Int, from: Role, to: Role)
  | overlap(shape: Int, behind: Int)
  | low_contrast(shape: Int)
  | hidden_text_shows(shape: Int)
  | text_overflows(shape: Int)
  | chart_shrank(shape: Int)
  | left_empty(placeholder: Text)

// For loops over the shapes: the concern is about one that comes before `end`.
spec fn is_before(concern: Concern, end: Int) -> Bool {
  match concern {
    :unplaced(at) | :role_changed(at, _, _) | :overlap(at, _) => at < end
    :low_contrast(at) | :hidden_text_shows(at) => at < end
    :text_overflows(at) | :chart_shrank(at) => at < end
    :left_empty(_) => false
  }
}

spec fn lists_unplaced(
  was: Slide,
  from: Theme,
  now: Slide,
  rules: Rules,
  concerns: [Concern],
) -> Bool {
  every at in 0..min(was.shapes.size, now.shapes.size) {
    if was.shapes[at].place is :placeholder(_) and now.shapes[at].place is :loose(_) {
      was.shapes[at].content.is_blank()
        or promises.is_set_loose(was.shapes[at], was, from, rules)
        or concerns.has(:unplaced(at))
    }
  }
}

// What the rules ask for isn't a concern.
fn placement_concern(
  at: Int,
  was: Slide,
  from: Theme,
  now: Slide,
  to: Theme,
  rules: Rules,
) -> Concern? {
  shape = was.shapes[at]
  if shape.content.is_blank() { return none }
  old_name = try shape.placeholder_name()
  old_role = was.layout_in(from).placeholder(old_name).role
  choice = rules.choice(was.layout, old_name, old_role)
  name = now.shapes[at].placeholder_name() else {
    return if choice is :loose { none } else { :unplaced(at) }
  }

  if choice is :sent_to(target) and target == name { return none }
  role = now.layout_in(to).placeholder(name).role
  if matching.fit(old_role, shape.content is :chart(_), role) == :substitute {
    :role_changed(at, old_role, role)
  } else {
    none
  }
}

fn placement_concerns(
  was: Slide,
  from: Theme,
  now: Slide,
  to: Theme,
  rules: Rules,
) -> List<Concern> {
  claim lists_unplaced(was, from, now, rules, result)
  claim if promises.slides_are_comparable(was, from, now, to) {
    every concern: Concern {
      result.has(concern) == reasons.is_misplaced(concern, was, from, now, to, rules)
    }
  }

  var concerns = List<Concern>()
  for at in 0..was.shapes.size {
    invariant if promises.slides_are_comparable(was, from, now, to) {
      every concern: Concern {
        concerns.has(concern)
          == (is_before(concern, at) and reasons.is_misplaced(concern, was, from, now, to, rules))
      }
    }

    if placement_concern(at, was, from, now, to, rules) is some(concern) { concerns.push(concern) }
  }

  concerns
}

// Footers aren't counted, since an empty one leaves no hole.
fn empty_placeholders(slide: Slide, theme: Theme) -> List<Text> {
  claim result == reasons.holes(slide, theme)

  var filled = Set<Text>()
  for at, shape in slide.shapes {
    invariant every name: Text {
      filled.has(name) == any index in 0..at { reasons.fills(slide.shapes[index], name) }
    }

    if shape.placeholder_name() is some(name) and not shape.content.is_blank() { filled.add(name) }
  }

  slide.layout_in(theme).placeholders
    .filter((name, placeholder) => placeholder.role != :footer and not filled.has(name))
    .keys()
}

// Returns the sum of the areas that the slide's layout gives these placeholders.
fn total_area(names: [Text], slide: Slide, theme: Theme) -> Int {
  claim result
    == names.sum(name => reasons.area_given(name, reasons.layout_of(slide, theme), theme.master))

  layout = slide.layout_in(theme)
  names.sum(name => layout.placeholder(name).format(theme.master).frame.area())
}

fn emptiness_concerns(was: Slide, from: Theme, now: Slide, to: Theme) -> List<Concern> {
  claim every concern: Concern {
    result.has(concern) == reasons.is_left_empty(concern, was, from, now, to)
  }

  old_empty = empty_placeholders(was, from)
  empty = empty_placeholders(now, to)
  growth = total_area(empty, now, to) - total_area(old_empty, was, from)
  if empty.size <= old_empty.size and growth * 5 < full_extent * full_extent { return [] }
  empty.map(name => :left_empty(name))
}

fn formats(slide: Slide, theme: Theme) -> List<Format> {
  claim result.size == slide.shapes.size
    and every at in 0..result.size { result[at] == reasons.format_at(slide, theme, at) }

  slide.shapes.map(shape => shape.format(slide.layout_in(theme), theme.master))
}

// Two frames' share is the part of the smaller one that they have in common. They newly overlap if
// they didn't before, or if their share has grown by a tenth.
fn newly_overlap(old_a: Frame, old_b: Frame, a: Frame, b: Frame) -> Bool {
  claim result == reasons.overlap_more(old_a, old_b, a, b)

  // Every pair on a slide comes here, and loose shapes never move, so this saves most of the work.
  if a == old_a and b == old_b { return false }
  if not a.overlaps(b) { return false }
  if not old_a.overlaps(old_b) { return true }

  // The shares are put over a common denominator, so that nothing is rounded.
  old_smaller = min(old_a.area(), old_b.area())
  smaller = min(a.area(), b.area())
  growth = a.common_area(b) * old_smaller - old_a.common_area(old_b) * smaller
  growth * 10 >= old_smaller * smaller
}

// Only what the move made worse is listed, since the rest was there in the original.
fn appearance_concerns(was: Slide, from: Theme, now: Slide, to: Theme) -> List<Concern> {
  claim if promises.slide_keeps_content(was, now) {
    every concern: Concern {
      result.has(concern) == reasons.looks_worse(concern, was, from, now, to)
    }
  }

  old_formats = formats(was, from)
  new_formats = formats(now, to)
  old_background = was.background_in(from)
  background = now.background_in(to)
  var concerns = List<Concern>(), visible = List<Int>()
  for at, shape in now.shapes {
    invariant visible == range_list(0, at).filter(index => reasons.shows(was, now, index))
    invariant if promises.slide_keeps_content(was, now) {
      every concern: Concern {
        concerns.has(concern)
          == (is_before(concern, at) and reasons.looks_worse(concern, was, from, now, to))
      }
    }

    old_content = was.shapes[at].content
    old_format = old_formats[at]
    new_format = new_formats[at]
    if shape.content.is_blank() { continue }

    newly_behind = visible.first_where(
      other => newly_overlap(
        old_format.frame,
        old_formats[other].frame,
        new_format.frame,
        new_formats[other].frame,
      )
    )
    prove every other in visible {
      newly_overlap(
        old_format.frame,
        old_formats[other].frame,
        new_format.frame,
        new_formats[other].frame,
      ) == reasons.newly_covers(at, other, was, from, now, to)
    }

    prove every behind: Int {
      (newly_behind == behind) == reasons.looks_worse(:overlap(at, behind), was, from, now, to)
    }

    if newly_behind is some(other) { concerns.push(:overlap(at, other)) }
    visible.push(at)

    old_contrasts = legibility.contrasts(old_content, old_format.look, old_background)
    contrasts = legibility.contrasts(shape.content, new_format.look, background)
    prove if promises.slide_keeps_content(was, now) {
      legibility.has_faded(old_contrasts, contrasts)
        == reasons.looks_worse(:low_contrast(at), was, from, now, to)
    }

    if legibility.has_faded(old_contrasts, contrasts) { concerns.push(:low_contrast(at)) }

    was_hidden = legibility.hidden_runs(old_content, old_format.look, old_background)
    is_hidden = legibility.hidden_runs(shape.content, new_format.look, background)
    prove if promises.slide_keeps_content(was, now) {
      legibility.has_come_to_show(was_hidden, is_hidden)
        == reasons.looks_worse(:hidden_text_shows(at), was, from, now, to)
    }

    if legibility.has_come_to_show(was_hidden, is_hidden) { concerns.push(:hidden_text_shows(at)) }

    if (old_content, shape.content) is (:text(old_runs), :text(runs)) {
      fullness = legibility.fullness(runs, new_format)
      if fullness > 1.0 and fullness > legibility.fullness(old_runs, old_format) {
        prove reasons.looks_worse(:text_overflows(at), was, from, now, to)
        concerns.push(:text_overflows(at))
      }
    } else if new_format.frame.area() * 2 < old_format.frame.area() {
      prove if promises.slide_keeps_content(was, now) {
        reasons.looks_worse(:chart_shrank(at), was, from, now, to)
      }

      concerns.push(:chart_shrank(at))
    }
  }

  concerns
}

fn slide_concerns(was: Slide, from: Theme, now: Slide, to: Theme, rules: Rules) -> List<Concern> {
  claim lists_unplaced(was, from, now, rules, result)
  claim if promises.slides_are_comparable(was, from, now, to) {
    reasons.are_concerns_of(result, was, from, now, to, rules)
  }

  claim if promises.slides_are_comparable(was, from, now, to) and result.is_empty() {
    reasons.keeps_hidden(was, from, now, to)
  } by {
    prove every at: Int {
      not reasons.looks_worse(:hidden_text_shows(at), was, from, now, to)
    }
  }

  placement_concerns(was, from, now, to, rules)
    + appearance_concerns(was, from, now, to)
    + emptiness_concerns(was, from, now, to)
}

// Returns each slide's concerns. `after` is what the move made of `before`.
pub fn review(before: Deck, after: Deck, rules: Rules = Rules {}) -> List<List<Concern>> {
  require after.slides.size == before.slides.size
  claim if promises.are_comparable(before, after) {
    reasons.is_review_of(result, before, after, rules)
  }

  claim result.size == before.slides.size and every at in 0..result.size {
    lists_unplaced(before.slides[at], before.theme, after.slides[at], rules, result[at])
  }

  // A slide that isn't listed goes to the client unseen, so it mustn't give away hidden text.
  claim if promises.are_comparable(before, after) {
    every at in 0..result.size {
      if result[at].is_empty() {
        reasons.keeps_hidden(before.slides[at], before.theme, after.slides[at], after.theme)
      }
    }
  }

  // Nor may two of its shapes have changed places unasked.
  claim if promises.are_comparable(before, after) {
    every at in 0..result.size {
      if result[at].is_empty() {
        reasons.keeps_order(before.slides[at], before.theme, after.slides[at], after.theme, rules)
      }
    }
  }

  // Nor may it have a shape that isn't where the rules sent it.
  claim if promises.are_comparable(before, after) and promises.follows_rules(before, after, rules) {
    every at in 0..result.size {
      if result[at].is_empty() {
        reasons.is_as_asked(before.slides[at], before.theme, after.slides[at], rules)
      }
    }
  }

  List.filled_by(
    before.slides.size,
    at => slide_concerns(before.slides[at], before.theme, after.slides[at], after.theme, rules),
  )
}
