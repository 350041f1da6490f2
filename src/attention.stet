// Finds what a person should look at after a move, by comparing each slide with what it was.

import ./comparison { Comparison }
import ./deck { Deck }
import ./harms
import ./legibility
import ./pairing
import ./promises
import ./reasons
import ./rules { Rules }
import ./slide_move { SlideMove, ThemedSlide }
import ./terms
import ./theme { Role, full_extent }

// A shape is given by its index on the slide.
pub type Concern =
  | unplaced(shape: Int)
  | role_changed(shape: Int, from: Role, to: Role)
  | overlap(shape: Int, behind: Int)
  | changed_places(shape: Int, earlier: Int)
  | left_behind(shape: Int, chart: Int)
  | low_contrast(shape: Int)
  | hidden_text_shows(shape: Int)
  | text_overflows(shape: Int)
  | chart_shrank(shape: Int)
  | left_empty(placeholder: Text)

spec fn shape_of(concern: Concern) -> Int? {
  match concern {
    :unplaced(at) | :role_changed(at, _, _) | :overlap(at, _) => at
    :changed_places(at, _) | :left_behind(at, _) => at
    :low_contrast(at) | :hidden_text_shows(at) => at
    :text_overflows(at) | :chart_shrank(at) => at
    :left_empty(_) => none
  }
}

// For loops over the shapes: the concern is about one that comes before `end`.
spec fn is_before(concern: Concern, end: Int) -> Bool { shape_of(concern) is some(at) and at < end }

// What the rules ask for isn't a concern.
fn placement_concern(moved: SlideMove, at: Int) -> Concern? {
  shape = moved.was.slide.shapes[at]
  if shape.content.is_blank() { return none }
  old_name = try shape.placeholder_name()
  old_role = moved.was.layout().placeholder(old_name).role
  choice = moved.rules.choice(moved.was.slide.layout, old_name, old_role)
  name = moved.now.slide.shapes[at].placeholder_name() else {
    return if choice is :loose { none } else { :unplaced(at) }
  }

  if choice is :sent_to(target) and target == name { return none }
  role = moved.now.layout().placeholder(name).role
  if pairing.fit(old_role, shape.content is :chart(_), role) == :substitute {
    :role_changed(at, old_role, role)
  } else {
    none
  }
}

fn placement_concerns(moved: SlideMove) -> List<Concern> {
  claim if promises.is_comparable(moved) {
    every concern: Concern { result.has(concern) == reasons.is_misplaced(concern, moved) }
  }

  var concerns = List<Concern>()
  for at in 0..moved.was.slide.shapes.size {
    invariant if promises.is_comparable(moved) {
      every concern: Concern {
        concerns.has(concern) == (is_before(concern, at) and reasons.is_misplaced(concern, moved))
      }
    }

    if placement_concern(moved, at) is some(concern) { concerns.push(concern) }
  }

  concerns
}

// Returns one shape's concerns about how it looks, in the order that they're listed.
fn shape_concerns(comparison: Comparison, at: Int) -> List<Concern> {
  claim if comparison.keeps_content() {
    every concern: Concern {
      result.has(concern)
        == (shape_of(concern) == at and reasons.looks_worse(concern, comparison.moved))
    }
  }

  var concerns = List<Concern>()
  if comparison.first_covered(at) is some(behind) { concerns.push(:overlap(at, behind)) }
  if comparison.first_changed_with(at) is some(other) { concerns.push(:changed_places(at, other)) }
  if comparison.first_departed(at) is some(chart) { concerns.push(:left_behind(at, chart)) }

  (was, now) = comparison.colorings(at)
  if legibility.has_faded(was, now) { concerns.push(:low_contrast(at)) }
  if legibility.has_come_to_show(was, now) { concerns.push(:hidden_text_shows(at)) }

  if comparison.text_overflows(at) { concerns.push(:text_overflows(at)) }
  if comparison.chart_shrank(at) { concerns.push(:chart_shrank(at)) }
  concerns
}

// Only what the move made worse is listed, since the rest was there in the original.
fn appearance_concerns(moved: SlideMove) -> List<Concern> {
  claim if promises.slide_keeps_content(moved.was.slide, moved.now.slide) {
    every concern: Concern { result.has(concern) == reasons.looks_worse(concern, moved) }
  }

  comparison = Comparison.of(moved)
  var concerns = List<Concern>()
  for at in 0..moved.now.slide.shapes.size {
    invariant if comparison.keeps_content() {
      every concern: Concern {
        concerns.has(concern) == (is_before(concern, at) and reasons.looks_worse(concern, moved))
      }
    }

    concerns.append(shape_concerns(comparison, at))
  }

  concerns
}

// Footers aren't counted, since an empty one leaves no hole.
fn empty_placeholders(themed: ThemedSlide) -> List<Text> {
  claim result == reasons.holes(themed)

  var filled = Set<Text>()
  for at, shape in themed.slide.shapes {
    invariant every name: Text {
      filled.has(name) == any index in 0..at { terms.fills(themed.slide.shapes[index], name) }
    }

    if shape.placeholder_name() is some(name) and not shape.content.is_blank() { filled.add(name) }
  }

  themed.layout().placeholders
    .filter((name, placeholder) => placeholder.role != :footer and not filled.has(name))
    .keys()
}

// Returns the sum of the areas that the slide's layout gives these placeholders.
fn total_area(names: [Text], themed: ThemedSlide) -> Int {
  claim result
    == names.sum(name => reasons.area_given(name, terms.layout_of(themed), themed.theme.master))

  layout = themed.layout()
  names.sum(name => layout.placeholder(name).format(themed.theme.master).frame.area())
}

fn emptiness_concerns(moved: SlideMove) -> List<Concern> {
  claim every concern: Concern { result.has(concern) == reasons.is_left_empty(concern, moved) }

  old_empty = empty_placeholders(moved.was)
  empty = empty_placeholders(moved.now)
  growth = total_area(empty, moved.now) - total_area(old_empty, moved.was)
  if empty.size <= old_empty.size and growth * 5 < full_extent * full_extent { return [] }
  empty.map(name => :left_empty(name))
}

fn slide_concerns(moved: SlideMove) -> List<Concern> {
  claim if promises.is_comparable(moved) { reasons.are_concerns_of(result, moved) }

  placement_concerns(moved) + appearance_concerns(moved) + emptiness_concerns(moved)
}

// Returns each slide's concerns. `after` is what the move made of `before`.
pub fn review(before: Deck, after: Deck, rules: Rules = Rules {}) -> List<List<Concern>> {
  require after.slides.size == before.slides.size
  claim result.size == before.slides.size
  claim if promises.are_comparable(before, after) {
    reasons.is_review_of(result, before, after, rules)
  }

  claim every at in 0..result.size {
    if promises.are_comparable(before, after) and result[at].is_empty() {
      harms.is_harmless(terms.move_at(before, after, rules, at))
    }
  } by {
    harms.no_concern_no_harm(result[at], terms.move_at(before, after, rules, at))
  }

  List.filled_by(before.slides.size, at => slide_concerns(SlideMove {
    was: ThemedSlide { slide: before.slides[at], theme: before.theme },
    now: ThemedSlide { slide: after.slides[at], theme: after.theme },
    rules,
  }))
}
