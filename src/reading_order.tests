import random
import ./deck { Slide }
import ./fixtures { layout_with, left, match_one_slide, numbered, right, text_in, theme_with }
import ./ranking
import ./slots { sources_of }
import ./theme { Role }

test "headings keep their text from columns to rows, and from rows to columns" {
  columns = layout_with([
    ("left head", :subtitle, Frame { x: 50, y: 200, width: 430, height: 70 }),
    ("left", :body, Frame { x: 50, y: 280, width: 430, height: 600 }),
    ("right head", :subtitle, Frame { x: 520, y: 200, width: 430, height: 70 }),
    ("right", :body, Frame { x: 520, y: 280, width: 430, height: 600 }),
  ])
  rows = layout_with([
    ("top head", :subtitle, Frame { x: 50, y: 190, width: 900, height: 60 }),
    ("top", :body, Frame { x: 50, y: 250, width: 900, height: 250 }),
    ("bottom head", :subtitle, Frame { x: 50, y: 520, width: 900, height: 60 }),
    ("bottom", :body, Frame { x: 50, y: 580, width: 900, height: 250 }),
  ])
  (before, after) = each((columns, rows), (rows, columns))
  rules = each("\{}", `{"layouts": {"Old": {"to": "New"}}}`)
  names = before.placeholders.keys()
  targets =
    match_one_slide(before, text_in(names.map(name => name[..])), [("New", after)], rules).targets
  expect names.map(name => targets[name]) == after.placeholders.keys()
}

const upper_row = Frame { x: 50, y: 200, width: 900, height: 350 }
const lower_row = Frame { x: 50, y: 550, width: 900, height: 350 }

// By their names alone, the left column would get the lower row.
fn named_columns() -> Layout { layout_with([("a", :body, left), ("b", :body, right)]) }

fn named_rows() -> Layout {
  layout_with([("b", :body, upper_row), ("a", :body, lower_row)])
}

test "reading order outranks names, but not a pair that the rules name" {
  shapes = text_in(["a", "b"])
  layouts = [("Rows", named_rows())]
  expect match_one_slide(named_columns(), shapes, layouts).targets
    == Map.of_pairs([("a", "b"), ("b", "a")])

  rules = `{"layouts": {"Old": {"to": "Rows", "placeholders": {"a": "a"}}}}`
  expect match_one_slide(named_columns(), shapes, layouts, rules).targets
    == Map.of_pairs([("a", "a"), ("b", "b")])
}

test "reading order changes no slide's layout" {
  // Names would favor the second layout, if only the pairing in reading order were counted.
  half_named = layout_with([("a", :body, upper_row), ("c", :body, lower_row)])
  layouts = [("Half named", half_named), ("Rows", named_rows())]
  expect match_one_slide(named_columns(), text_in(["a", "b"]), layouts).layout == "Rows"
}

test "placeholders only trade if both are filled, and their roles and edges agree" {
  taller = Frame { ..right, height: 701 }
  wider = Frame { ..lower_row, width: 901 }
  (before, filled, after) = each(
    (named_columns(), text_in(["a"]), named_rows()),
    (layout_with([("a", :body, left), ("b", :content, right)]), text_in(["a", "b"]), named_rows()),
    (layout_with([("a", :body, left), ("b", :body, taller)]), text_in(["a", "b"]), named_rows()),
    (
      named_columns(),
      text_in(["a", "b"]),
      layout_with([("b", :content, upper_row), ("a", :body, lower_row)]),
    ),
    (
      named_columns(),
      text_in(["a", "b"]),
      layout_with([("b", :body, upper_row), ("a", :body, wider)]),
    ),
  )

  sources =
    sources_of(Slide { layout: "Old", shapes: filled }, theme_with("Arial", [("Old", before)]))
  crossed: Targets = Map.of_pairs([("a", "a"), ("b", "b")])
  var targets = copy crossed
  uncross(edit targets, sources, after, theme_with("Georgia", [("New", after)]).master)
  expect targets == crossed
}

test "from any pairing of a grid with a grid, trades end with nothing crossed" (seed: u64) {
  cells = List.filled_by(
    9,
    at => (Role.body, Frame { x: 300 * (at % 3), y: 300 * (at / 3), width: 300, height: 300 }),
  )
  grid = numbered(cells)
  theme = theme_with("Arial", [("Grid", grid)])
  names = grid.placeholders.keys()
  slide = Slide { layout: "Grid", shapes: text_in(names.map(name => name[..])) }
  var shuffled = copy names, rng = random.new(seed)
  rng.shuffle(edit shuffled)
  var targets: Targets = Map()
  for at, name in names { targets[name] = shuffled[at] }

  ends = ranking.uncrossings(slide, theme, "Grid", theme, targets)
  uncross(edit targets, sources_of(slide, theme), grid, theme.master)
  expect ends.has(targets)
}
