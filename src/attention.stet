// Finds what a person should look at after a move, by comparing each slide with what it was.

import ./deck { Deck, Shape, Slide }
import ./legibility
import ./matching
import ./theme { Layout, Role, Theme }

// A shape is given by its index on the slide.
pub type Concern =
  | unplaced(shape: Int)
  | role_changed(shape: Int, from: Role, to: Role)
  | overlap(shape: Int, behind: Int)
  | low_contrast(shape: Int)
  | text_overflows(shape: Int)
  | chart_shrank(shape: Int)
  | left_empty(placeholder: Text)

fn placement_concern(
  at: Int,
  was: Shape,
  old_layout: Layout,
  now: Shape,
  new_layout: Layout,
) -> Concern? {
  if was.content.is_blank() { return none }
  from = old_layout.placeholder(try was.placeholder_name()).role
  name = now.placeholder_name() else return :unplaced(at)
  to = new_layout.placeholder(name).role
  if matching.fit(from, was.content is :chart(_), to) == :substitute {
    :role_changed(at, from, to)
  } else {
    none
  }
}

// Footers aren't counted, since an empty one leaves no hole.
fn empty_placeholders(slide: Slide, theme: Theme) -> List<Text> {
  var filled = Set<Text>()
  for shape in slide.shapes {
    if shape.placeholder_name() is some(name) and not shape.content.is_blank() { filled.add(name) }
  }

  slide.layout_in(theme).placeholders
    .filter((name, placeholder) => placeholder.role != :footer and not filled.has(name))
    .keys()
}

// Only what the move made worse is listed, since the rest was there in the original.
fn appearance_concerns(was: Slide, from: Theme, now: Slide, to: Theme) -> List<Concern> {
  old_formats = was.shapes.map(shape => shape.format(was.layout_in(from), from.master))
  new_formats = now.shapes.map(shape => shape.format(now.layout_in(to), to.master))
  var concerns = List<Concern>(), visible = List<Int>()
  for at, shape in now.shapes {
    old_content = was.shapes[at].content
    old_format = old_formats[at]
    new_format = new_formats[at]
    if shape.content.is_blank() { continue }

    newly_behind = visible.first_where(
      other => new_format.frame.overlaps(new_formats[other].frame)
        and not old_format.frame.overlaps(old_formats[other].frame)
    )
    if newly_behind is some(other) { concerns.push(:overlap(at, other)) }
    visible.push(at)

    old_contrasts = legibility.contrasts(old_content, old_format.look, was.background_in(from))
    contrasts = legibility.contrasts(shape.content, new_format.look, now.background_in(to))
    if legibility.has_faded(old_contrasts, contrasts) { concerns.push(:low_contrast(at)) }

    if (old_content, shape.content) is (:text(old_runs), :text(runs)) {
      fullness = legibility.fullness(runs, new_format)
      if fullness > 1.0 and fullness > legibility.fullness(old_runs, old_format) {
        concerns.push(:text_overflows(at))
      }
    } else if new_format.frame.area() * 2 < old_format.frame.area() {
      concerns.push(:chart_shrank(at))
    }
  }

  concerns
}

spec fn lists_unplaced(was: Slide, now: Slide, concerns: [Concern]) -> Bool {
  every at in 0..min(was.shapes.size, now.shapes.size) {
    if was.shapes[at].place is :placeholder(_) and now.shapes[at].place is :loose(_) {
      was.shapes[at].content.is_blank() or concerns.has(:unplaced(at))
    }
  }
}

fn slide_concerns(was: Slide, from: Theme, now: Slide, to: Theme) -> List<Concern> {
  claim lists_unplaced(was, now, result)

  var concerns = List<Concern>()
  for at, shape in was.shapes {
    if placement_concern(at, shape, was.layout_in(from), now.shapes[at], now.layout_in(to))
        is some(concern) {
      concerns.push(concern)
    }
  }

  concerns.append(appearance_concerns(was, from, now, to))
  empty = empty_placeholders(now, to)
  if empty.size > empty_placeholders(was, from).size {
    for name in empty { concerns.push(:left_empty(name)) }
  }

  concerns
}

// Returns each slide's concerns. `after` is what the move made of `before`.
pub fn review(before: Deck, after: Deck) -> List<List<Concern>> {
  require after.slides.size == before.slides.size
  claim result.size == before.slides.size and every at in 0..result.size {
    lists_unplaced(before.slides[at], after.slides[at], result[at])
  }

  List.filled_by(
    before.slides.size,
    at => slide_concerns(before.slides[at], before.theme, after.slides[at], after.theme),
  )
}
