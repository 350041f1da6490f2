import random
import ./deck { Content, Shape }
import ./fixtures {
  bottom, layout_with, left, middle, right, sales_chart, shape_in, theme_with, top, words,
}
import ./ranking
import ./theme { Frame, Role }

fn best_for(
  before: Layout,
  shapes: List<Shape>,
  layouts: [(Str, Layout)],
  rules: Str = "\{}",
) -> Matching {
  from = theme_with("Arial", [("Old", before)])
  match_slide(
    Slide { layout: "Old", shapes },
    from,
    theme_with("Georgia", layouts),
    Rules.parse(rules),
  )
}

fn text_in(names: [Str]) -> List<Shape> { names.map(name => shape_in(name, words("Text"))) }

fn one_column() -> Layout {
  layout_with([("head", :title, top), ("main", :body, middle)])
}

fn two_columns() -> Layout {
  layout_with([("head", :title, top), ("b", :body, right), ("a", :body, left)])
}

test "columns are matched by where they are, and not by name or order" {
  before = layout_with([("t", :title, top), ("b", :body, left), ("a", :body, right)])
  best = best_for(before, text_in(["t", "a", "b"]), [("One", one_column()), ("Two", two_columns())])
  expect best.layout == "Two"
  expect best.targets == Map.of_pairs([("t", "head"), ("b", "a"), ("a", "b")])
}

test "a layout with a placeholder to spare loses to one without" {
  before = layout_with([("t", :title, top), ("text", :body, left)])
  layouts = [("Two", two_columns()), ("One", one_column())]
  expect best_for(before, text_in(["t", "text"]), layouts).layout == "One"
}

test "of two layouts with the same roles, the one with the nearer shapes wins" {
  upper = Frame { x: 50, y: 200, width: 900, height: 330 }
  lower = Frame { x: 50, y: 570, width: 900, height: 330 }
  rows = layout_with([("head", :title, top), ("a", :body, upper), ("b", :body, lower)])
  layouts = [("Rows", rows), ("Columns", two_columns())]
  expect best_for(two_columns(), text_in(["head", "a", "b"]), layouts).layout == "Columns"
  expect best_for(rows, text_in(["head", "a", "b"]), layouts).layout == "Rows"
}

test "headings keep their text from columns to rows, and from rows to columns" {
  columns = layout_with([
    ("left head", :subtitle, Frame { x: 50, y: 200, width: 430, height: 70 }),
    ("left", :body, Frame { x: 50, y: 280, width: 430, height: 600 }),
    ("right head", :subtitle, Frame { x: 520, y: 200, width: 430, height: 70 }),
    ("right", :body, Frame { x: 520, y: 280, width: 430, height: 600 }),
  ])
  rows = layout_with([
    ("top head", :subtitle, Frame { x: 50, y: 190, width: 900, height: 60 }),
    ("top", :body, Frame { x: 50, y: 250, width: 900, height: 250 }),
    ("bottom head", :subtitle, Frame { x: 50, y: 520, width: 900, height: 60 }),
    ("bottom", :body, Frame { x: 50, y: 580, width: 900, height: 250 }),
  ])
  (before, after) = each((columns, rows), (rows, columns))
  rules = each("\{}", `{"layouts": {"Old": {"to": "New"}}}`)
  names = before.placeholders.keys()
  targets = best_for(before, text_in(names.map(name => name[..])), [("New", after)], rules).targets
  expect names.map(name => targets[name]) == after.placeholders.keys()
}

const upper_row = Frame { x: 50, y: 200, width: 900, height: 350 }
const lower_row = Frame { x: 50, y: 550, width: 900, height: 350 }

// By their names alone, the left column would get the lower row.
fn named_columns() -> Layout { layout_with([("a", :body, left), ("b", :body, right)]) }

fn named_rows() -> Layout {
  layout_with([("b", :body, upper_row), ("a", :body, lower_row)])
}

test "reading order outranks names, but not a pair that the rules name" {
  shapes = text_in(["a", "b"])
  layouts = [("Rows", named_rows())]
  expect best_for(named_columns(), shapes, layouts).targets
    == Map.of_pairs([("a", "b"), ("b", "a")])

  rules = `{"layouts": {"Old": {"to": "Rows", "placeholders": {"a": "a"}}}}`
  expect best_for(named_columns(), shapes, layouts, rules).targets
    == Map.of_pairs([("a", "a"), ("b", "b")])
}

test "reading order changes no slide's layout" {
  // Names would favor the second layout, if only the pairing in reading order were counted.
  half_named = layout_with([("a", :body, upper_row), ("c", :body, lower_row)])
  layouts = [("Half named", half_named), ("Rows", named_rows())]
  expect best_for(named_columns(), text_in(["a", "b"]), layouts).layout == "Rows"
}

test "placeholders only trade if both are filled, and their roles and edges agree" {
  taller = Frame { ..right, height: 701 }
  wider = Frame { ..lower_row, width: 901 }
  (before, filled, after) = each(
    (named_columns(), text_in(["a"]), named_rows()),
    (layout_with([("a", :body, left), ("b", :content, right)]), text_in(["a", "b"]), named_rows()),
    (layout_with([("a", :body, left), ("b", :body, taller)]), text_in(["a", "b"]), named_rows()),
    (
      named_columns(),
      text_in(["a", "b"]),
      layout_with([("b", :content, upper_row), ("a", :body, lower_row)]),
    ),
    (
      named_columns(),
      text_in(["a", "b"]),
      layout_with([("b", :body, upper_row), ("a", :body, wider)]),
    ),
  )

  sources =
    sources_of(Slide { layout: "Old", shapes: filled }, theme_with("Arial", [("Old", before)]))
  crossed: Targets = Map.of_pairs([("a", "a"), ("b", "b")])
  var targets = copy crossed
  reading_order.uncross(
    edit targets,
    sources,
    after,
    theme_with("Georgia", [("New", after)]).master,
  )
  expect targets == crossed
}

test "from any pairing of a grid with a grid, trades end with nothing crossed" (seed: u64) {
  cells = List.filled_by(
    9,
    at => (Role.body, Frame { x: 300 * (at % 3), y: 300 * (at / 3), width: 300, height: 300 }),
  )
  grid = numbered(cells)
  theme = theme_with("Arial", [("Grid", grid)])
  names = grid.placeholders.keys()
  slide = Slide { layout: "Grid", shapes: text_in(names.map(name => name[..])) }
  var shuffled = copy names, rng = random.new(seed)
  rng.shuffle(edit shuffled)
  var targets: Targets = Map()
  for at, name in names { targets[name] = shuffled[at] }

  ends = ranking.uncrossings(slide, theme, "Grid", theme, targets)
  reading_order.uncross(edit targets, sources_of(slide, theme), grid, theme.master)
  expect ends.has(targets)
}

test "text follows its role to the other end of the slide" {
  before = layout_with([("sub", :subtitle, top), ("source", :caption, bottom)])
  flipped = layout_with([("a", :caption, top), ("b", :subtitle, bottom)])
  expect best_for(before, text_in(["sub", "source"]), [("Flipped", flipped)]).targets
    == Map.of_pairs([("sub", "b"), ("source", "a")])
}

test "a mirrored layout is better than one that leaves a hole" {
  before = layout_with([("graph", :chart, left), ("text", :body, right)])
  mirrored = layout_with([("a", :body, left), ("b", :chart, right)])
  with_hole = layout_with([("a", :chart, left), ("b", :body, right), ("c", :body, top)])
  shapes = [shape_in("graph", sales_chart()), shape_in("text", words("Up"))]
  expect best_for(before, shapes, [("Hole", with_hole), ("Mirrored", mirrored)]).layout
    == "Mirrored"
}

test "a general placeholder's content decides where it can go" {
  before = layout_with([("any", :content, middle)])
  layouts = [
    ("Text", layout_with([("a", :body, middle)])),
    ("Chart", layout_with([("a", :chart, left)])),
  ]
  expect best_for(before, [shape_in("any", sales_chart())], layouts).layout == "Chart"
  expect best_for(before, text_in(["any"]), layouts).layout == "Text"
}

// Returns the roles that can take this content, when each is all that the new theme offers.
fn destinations(from: Role, content: Content) -> List<Role> {
  Role.all.filter(to => {
    offer = [("New", layout_with([("b", to, middle)]))]
    best_for(layout_with([("a", from, middle)]), [shape_in("a", content)], offer).targets.has("a")
  })
}

test destinations {
  :title, words("Up")     => [:title]
  :footer, words("Up")    => [:footer]
  :subtitle, words("Up")  => [:subtitle, :body, :caption, :content]
  :caption, words("Up")   => [:subtitle, :body, :caption, :content]
  :body, words("Up")      => [:subtitle, :body, :caption, :content]
  :content, words("Up")   => [:subtitle, :body, :caption, :content]
  :content, sales_chart() => [:chart, :content]
  :chart, sales_chart()   => [:chart, :content]
}

test "a blank shape never takes the place of one with text" {
  before = layout_with([("blank", :body, middle), ("source", :caption, bottom)])
  shapes = [shape_in("blank", words(" \n")), shape_in("source", words("Site logs"))]
  expect best_for(before, shapes, [("One", one_column())]).targets
    == Map.of_pairs([("source", "main")])
}

test "text keeps its own role, if a general placeholder is no nearer" {
  layouts = [
    ("General", layout_with([("a", :content, middle)])),
    ("Text", layout_with([("b", :body, middle)])),
  ]
  expect best_for(layout_with([("a", :body, middle)]), text_in(["a"]), layouts).layout == "Text"
}

test "one more shape is placed, however much that costs the others" {
  near = Frame { x: 0, y: 0, width: 1, height: 1 }
  far = Frame { x: 999, y: 999, width: 1, height: 1 }
  before = layout_with([("graph", :chart, near), ("text", :body, far)])
  crossed = layout_with([("sub", :subtitle, near), ("any", :content, far)])
  shapes = [shape_in("graph", sales_chart()), shape_in("text", words("Up"))]
  expect best_for(before, shapes, [("Crossed", crossed)]).targets
    == Map.of_pairs([("graph", "any"), ("text", "sub")])
}

test "an empty placeholder doesn't push text out of its role" {
  near = Frame { x: 0, y: 0, width: 1, height: 1 }
  far = Frame { x: 999, y: 999, width: 1, height: 1 }
  before = layout_with([("empty", :caption, near), ("source", :caption, far)])
  offered = layout_with([("note", :caption, near), ("main", :body, far)])
  expect best_for(before, text_in(["source"]), [("New", offered)]).targets
    == Map.of_pairs([("source", "note")])
}

test "an empty placeholder doesn't push text out of the place that fits it" {
  wide = Frame { x: 50, y: 200, width: 600, height: 700 }
  narrow = Frame { x: 680, y: 200, width: 270, height: 700 }
  before = layout_with([("text", :body, wide), ("graph", :chart, narrow)])
  offered = layout_with([("main", :content, wide), ("side", :body, narrow)])
  expect best_for(before, text_in(["text"]), [("New", offered)]).targets
    == Map.of_pairs([("text", "main")])
}

test "any other filled shape outranks two captions or footers" {
  role: Role = each(:title, :subtitle, :body, :chart, :content)
  minor: Role = each(:caption, :footer)
  before = layout_with([("main", role, top), ("a", minor, left), ("b", minor, right)])
  layouts = [
    ("Minor", layout_with([("a", minor, left), ("b", minor, right)])),
    ("Main", layout_with([("main", role, top)])),
  ]
  content = if role == :chart { sales_chart() } else { words("Up") }
  expect best_for(before, [shape_in("main", content)] + text_in(["a", "b"]), layouts).layout
    == "Main"
  expect best_for(before, text_in(["a", "b"]), layouts).layout == "Minor"
}

test "a footer decides between layouts that each leave out a chart or text" {
  before = layout_with([("graph", :chart, left), ("text", :body, right), ("foot", :footer, bottom)])
  layouts = [
    ("Chart", layout_with([("graph", :chart, left)])),
    ("Text", layout_with([("text", :body, middle), ("foot", :footer, bottom)])),
  ]
  shapes = [shape_in("graph", sales_chart()), shape_in("text", words("Up"))]
  expect best_for(before, shapes, layouts).layout == "Chart"
  expect best_for(before, shapes + text_in(["foot"]), layouts).layout == "Text"
}

test "a caption can still take the one placeholder that body text could have had" {
  before = layout_with([("text", :body, middle), ("source", :caption, bottom)])
  note = ("Note", layout_with([("note", :caption, bottom)]))
  shapes = text_in(["text", "source"])
  expect best_for(before, shapes, [note]).targets == Map.of_pairs([("source", "note")])
  expect best_for(before, shapes, [note, ("One", one_column())]).layout == "One"
}

test "a tie goes to the same name, and then to the first layout" {
  shapes = text_in(["head"])
  expect best_for(one_column(), shapes, [("A", one_column()), ("Old", one_column())]).layout
    == "Old"
  expect best_for(one_column(), shapes, [("B", one_column()), ("A", one_column())]).layout == "B"
}

test "a placeholder whose role is loose plays no part, whether it's filled or empty" {
  before = layout_with([("text", :body, left), ("source", :caption, right)])
  layouts = [("Noted", before), ("Plain", layout_with([("text", :body, middle)]))]
  shapes = each(text_in(["text"]), text_in(["text", "source"]))
  expect best_for(before, shapes, layouts).layout == "Noted"
  expect best_for(before, shapes, layouts, `{"loose": ["caption"]}`).layout == "Plain"

  sent = `{"loose": ["caption"], "layouts": {"Old": {"to": "Noted"}}}`
  expect best_for(before, shapes, layouts, sent).targets == Map.of_pairs([("text", "text")])
}

test "a new placeholder can be filled though its role is loose" {
  before = layout_with([("text", :body, middle), ("source", :caption, bottom)])
  note = ("Note", layout_with([("note", :caption, bottom)]))
  expect best_for(before, text_in(["text", "source"]), [note], `{"loose": ["caption"]}`).targets
    == Map.of_pairs([("text", "note")])
}

test "a named placeholder goes where it's sent, and the rest are paired among themselves" {
  layouts = [("Two", two_columns())]
  rules = `{"layouts": {"Old": {"to": "Two", "placeholders": {"a": "b", "head": null}}}}`
  expect best_for(two_columns(), text_in(["head", "a", "b"]), layouts, rules).targets
    == Map.of_pairs([("a", "b"), ("b", "a")])
}

test "a new placeholder that's named is kept from others, even if its own is empty or can't go" {
  before = layout_with([("any", :content, left), ("text", :body, middle)])
  shapes = text_in(["text"]) + each(text_in([]), [shape_in("any", sales_chart())])
  rules = `{"layouts": {"Old": {"to": "One", "placeholders": {"any": "main"}}}}`
  expect not best_for(before, shapes, [("One", one_column())], rules).targets.has("text")
}

test "a layout may have no placeholders" {
  from = theme_with("Arial", [("Old", one_column())])
  sources = sources_of(Slide { layout: "Old", shapes: text_in(["head"]) }, from)
  expect pairing.pair(sources, Layout {}, from.master).unplaced == 1
  expect best_for(one_column(), text_in(["head"]), [("Blank", Layout {})]).targets.is_empty()
  expect best_for(Layout {}, [], [("One", one_column()), ("Blank", Layout {})]).layout == "Blank"
}

type Few<T> = List<T> where it.size <= 5

test "in any layout, text and charts go where they would if no placeholder had been left empty" (
  filled: Few<(Role, Frame)>,
  empty: Few<(Role, Frame)>,
  offered: Few<(Role, Frame)>,
) {
  shapes = List.filled_by(
    filled.size,
    at => shape_in("p{at}", if filled[at].0 == :chart { sales_chart() } else { words("Up") }),
  )

  layouts = [("New", numbered(offered))]
  with_empty = best_for(numbered(filled + empty), shapes, layouts).targets
  alone = best_for(numbered(filled), shapes, layouts).targets
  for at in 0..filled.size { expect with_empty.get("p{at}") == alone.get("p{at}") }
}

fn numbered(placeholders: [(Role, Frame)]) -> Layout {
  names = List.filled_by(placeholders.size, at => "p{at}")
  layout_with(
    List.filled_by(names.size, at => (names[at][..], placeholders[at].0, placeholders[at].1))
  )
}
