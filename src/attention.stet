// Finds what a person should look at after a move, by comparing each slide with what it was.

import ./deck { Deck, Shape, Slide }
import ./matching
import ./theme { Layout, Role, Theme }

// A shape is given by its index on the slide.
pub type Concern =
  | unplaced(shape: Int)
  | role_changed(shape: Int, from: Role, to: Role)
  | left_empty(placeholder: Text)

fn placement_concern(
  at: Int,
  was: Shape,
  old_layout: Layout,
  now: Shape,
  new_layout: Layout,
) -> Concern? {
  if was.content.is_blank() { return none }
  from = old_layout.placeholder(try was.placeholder_name()).role
  name = now.placeholder_name() else return :unplaced(at)
  to = new_layout.placeholder(name).role
  if matching.fit(from, was.content is :chart(_), to) == :substitute {
    :role_changed(at, from, to)
  } else {
    none
  }
}

// Footers aren't counted, since an empty one leaves no hole.
fn empty_placeholders(slide: Slide, theme: Theme) -> List<Text> {
  var filled = Set<Text>()
  for shape in slide.shapes {
    if shape.placeholder_name() is some(name) and not shape.content.is_blank() { filled.add(name) }
  }

  slide.layout_in(theme).placeholders
    .filter((name, placeholder) => placeholder.role != :footer and not filled.has(name))
    .keys()
}

fn slide_concerns(was: Slide, from: Theme, now: Slide, to: Theme) -> List<Concern> {
  var concerns = List<Concern>()
  for at, shape in was.shapes {
    if placement_concern(at, shape, was.layout_in(from), now.shapes[at], now.layout_in(to))
        is some(concern) {
      concerns.push(concern)
    }
  }

  empty = empty_placeholders(now, to)
  if empty.size > empty_placeholders(was, from).size {
    for name in empty { concerns.push(:left_empty(name)) }
  }

  concerns
}

// Returns each slide's concerns. `after` is what the move made of `before`.
pub fn review(before: Deck, after: Deck) -> List<List<Concern>> {
  List.filled_by(
    before.slides.size,
    at => slide_concerns(before.slides[at], before.theme, after.slides[at], after.theme),
  )
}
