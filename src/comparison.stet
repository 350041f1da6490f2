// Compares how each shape of a slide looks with how it did before a move.

import ./legibility { Coloring }
import ./promises
import ./reasons
import ./slide_move { SlideMove, ThemedSlide }
import ./style { Color }
import ./terms
import ./theme { Format, Frame }

// A slide's move, with all that its shapes inherit worked out once.
pub type Comparison {
  pub readonly moved: SlideMove,
  was: Appearance,
  now: Appearance,
  outlines: List<Outline>,
  moved_charts: List<Outline>,
}
  claim is_appearance_of(@was, @moved.was) and is_appearance_of(@now, @moved.now)
  claim @outlines.size == @moved.now.slide.shapes.size
  claim every at in 0..@outlines.size { is_outline_of(@outlines[at], @moved, at) }
  claim @moved_charts == @outlines.filter(outline => outline.is_moved_chart())

// A slide's background, and the format of each of its shapes.
data Appearance { background: Color, formats: List<Format> }

// What it takes to compare one shape's position with another's. Each pair on a slide is compared,
// so a larger record would slow down a crowded one.
data Outline { at: Int, was: Frame, now: Frame, is_visible: Bool, is_chart: Bool, order: Order }

// Who chose a shape's place in the reading order. It's `ignored` if that place doesn't matter.
type Order = ignored | paired | named

spec fn is_appearance_of(appearance: Appearance, themed: ThemedSlide) -> Bool {
  appearance.background == terms.background_of(themed)
    and appearance.formats.size == themed.slide.shapes.size
    and every at, format in appearance.formats { format == terms.format_at(themed, at) }
}

spec fn is_outline_of(outline: Outline, moved: SlideMove, at: Int) -> Bool {
  0 <= at < min(moved.was.slide.shapes.size, moved.now.slide.shapes.size)
    and outline.at == at
    and outline.was == terms.format_at(moved.was, at).frame
    and outline.now == terms.format_at(moved.now, at).frame
    and outline.is_visible == terms.shows(moved, at)
    and outline.is_chart == (terms.shape_at(moved.now, at).content is :chart(_))
    and (outline.order != :ignored) == reasons.has_order(moved, at)
    and if outline.order != :ignored {
      (outline.order == :named) == (terms.target_at(moved, at) is not none)
    }
}

pub spec fn Comparison.keeps_content(self) -> Bool {
  promises.slide_keeps_content(@moved.was.slide, @moved.now.slide)
}

pub fn Comparison.of(moved: SlideMove) -> Comparison {
  claim identical(result.moved, moved)

  was = Appearance.of(moved.was)
  now = Appearance.of(moved.now)
  outlines = List.filled_by(now.formats.size, at => Outline {
    at,
    was: was.formats[at].frame,
    now: now.formats[at].frame,
    is_visible: not moved.now.slide.shapes[at].content.is_blank(),
    is_chart: moved.now.slide.shapes[at].content is :chart(_),
    order: order_of(moved, at),
  })

  moved_charts = outlines.filter(outline => outline.is_moved_chart())
  Comparison { moved, was, now, outlines, moved_charts }
}

fn Appearance.of(themed: ThemedSlide) -> Appearance {
  claim is_appearance_of(result, themed)

  layout = themed.layout()
  Appearance {
    background: themed.slide.background_in(themed.theme),
    formats: themed.slide.shapes.map(shape => shape.format(layout, themed.theme.master)),
  }
}

fn order_of(moved: SlideMove, at: Int) -> Order {
  shape = moved.now.slide.shapes[at]
  if shape.content.is_blank() or shape.place is :loose(_) { return :ignored }
  name = moved.was.slide.shapes[at].placeholder_name() else return :ignored
  role = moved.was.layout().placeholder(name).role
  if role is :title | :caption | :footer { return :ignored }
  if moved.rules.choice(moved.was.slide.layout, name, role) is :sent_to(_) {
    :named
  } else {
    :paired
  }
}

// --- One shape among the others ---

// Returns the first shape behind this one that it newly overlaps.
pub fn Comparison.first_covered(self, at: Int) -> Int? {
  claim every behind: Int {
    (result == behind) == reasons.first_covered(@moved, at, behind)
  }

  shape = @outlines[at]
  if not shape.is_visible { return none }
  @outlines[..at].first_where(other => shape.newly_covers(other))?.at
}

fn Outline.newly_covers(self, other: Outline) -> Bool {
  other.is_visible and newly_overlap(@was, other.was, @now, other.now)
}

// Two frames' share is the part of the smaller one that they have in common. They newly overlap if
// they didn't before, or if their share has grown by a tenth.
fn newly_overlap(old_a: Frame, old_b: Frame, a: Frame, b: Frame) -> Bool {
  claim result == reasons.overlap_more(old_a, old_b, a, b)

  // Every pair on a slide comes here, and loose shapes never move, so this saves most of the work.
  if a == old_a and b == old_b { return false }
  if not a.overlaps(b) { return false }
  if not old_a.overlaps(old_b) { return true }

  // The shares are put over a common denominator, so that nothing is rounded.
  old_smaller = min(old_a.area(), old_b.area())
  smaller = min(a.area(), b.area())
  growth = a.common_area(b) * old_smaller - old_a.common_area(old_b) * smaller
  growth * 10 >= old_smaller * smaller
}

// Returns the first earlier shape that this one has changed places with.
pub fn Comparison.first_changed_with(self, at: Int) -> Int? {
  claim every earlier: Int {
    (result == earlier) == reasons.first_changed_places(@moved, at, earlier)
  }

  shape = @outlines[at]
  if shape.order == :ignored { return none }
  @outlines[..at].first_where(other => shape.changed_places_with(other))?.at
}

// If the rules name both, they asked for it.
fn Outline.changed_places_with(self, other: Outline) -> Bool {
  if other.order == :ignored or (@order == :named and other.order == :named) { return false }
  @fell_behind(other) or other.fell_behind(self)
}

fn Outline.fell_behind(self, other: Outline) -> Bool {
  @was.comes_before(other.was) and other.now.comes_before(@now)
}

// If this is text that stayed where it was, returns the first chart that has moved from under it.
pub fn Comparison.first_departed(self, at: Int) -> Int? {
  claim every chart: Int {
    (result == chart) == reasons.first_left_behind(@moved, at, chart)
  }

  shape = @outlines[at]
  if not shape.is_visible or shape.is_chart or shape.has_moved() { return none }
  @moved_charts.first_where(chart => shape.lay_on(chart))?.at
}

fn Outline.has_moved(self) -> Bool { @now != @was }
fn Outline.is_moved_chart(self) -> Bool { @is_chart and @has_moved() }

// Whether at least half of it did, before the move.
fn Outline.lay_on(self, other: Outline) -> Bool { @was.common_area(other.was) * 2 >= @was.area() }

// --- One shape by itself ---

// Returns the shape's colors before and after the move.
pub fn Comparison.colorings(self, at: Int) -> (Coloring, Coloring) {
  claim if @keeps_content() {
    legibility.has_faded(result.0, result.1) == reasons.fades(@moved, at)
  }

  claim if @keeps_content() {
    legibility.has_come_to_show(result.0, result.1) == reasons.comes_to_show(@moved, at)
  }

  (
    Coloring.of(@moved.was.slide.shapes[at].content, @was.formats[at].look, @was.background),
    Coloring.of(@moved.now.slide.shapes[at].content, @now.formats[at].look, @now.background),
  )
}

pub fn Comparison.text_overflows(self, at: Int) -> Bool {
  claim result == reasons.text_overflows(@moved, at)

  @outlines[at].is_visible
    and @moved.was.slide.shapes[at].content is :text(old_runs)
    and @moved.now.slide.shapes[at].content is :text(runs)
    and legibility.overflows_further(old_runs, @was.formats[at], runs, @now.formats[at])
}

pub fn Comparison.chart_shrank(self, at: Int) -> Bool {
  claim result == reasons.chart_shrinks(@moved, at)

  shape = @outlines[at]
  shape.is_chart and shape.now.area() * 2 < shape.was.area()
}
