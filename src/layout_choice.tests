import ./deck { Slide }
import ./fixtures {
  bottom, layout_with, left, match_one_slide, middle, one_column, right, sales_chart, shape_in,
  text_in, theme_with, top, two_columns, words,
}
import ./slots { sources_of }
import ./theme { Frame, Layout, Role }

test "a layout with a placeholder to spare loses to one without" {
  before = layout_with([("t", :title, top), ("text", :body, left)])
  layouts = [("Two", two_columns()), ("One", one_column())]
  expect match_one_slide(before, text_in(["t", "text"]), layouts).layout == "One"
}

test "of two layouts with the same roles, the one with the nearer shapes wins" {
  upper = Frame { x: 50, y: 200, width: 900, height: 330 }
  lower = Frame { x: 50, y: 570, width: 900, height: 330 }
  rows = layout_with([("head", :title, top), ("a", :body, upper), ("b", :body, lower)])
  layouts = [("Rows", rows), ("Columns", two_columns())]
  expect match_one_slide(two_columns(), text_in(["head", "a", "b"]), layouts).layout == "Columns"
  expect match_one_slide(rows, text_in(["head", "a", "b"]), layouts).layout == "Rows"
}

test "a mirrored layout is better than one that leaves a hole" {
  before = layout_with([("graph", :chart, left), ("text", :body, right)])
  mirrored = layout_with([("a", :body, left), ("b", :chart, right)])
  with_hole = layout_with([("a", :chart, left), ("b", :body, right), ("c", :body, top)])
  shapes = [shape_in("graph", sales_chart()), shape_in("text", words("Up"))]
  expect match_one_slide(before, shapes, [("Hole", with_hole), ("Mirrored", mirrored)]).layout
    == "Mirrored"
}

test "a general placeholder's content decides where it can go" {
  before = layout_with([("any", :content, middle)])
  layouts = [
    ("Text", layout_with([("a", :body, middle)])),
    ("Chart", layout_with([("a", :chart, left)])),
  ]
  expect match_one_slide(before, [shape_in("any", sales_chart())], layouts).layout == "Chart"
  expect match_one_slide(before, text_in(["any"]), layouts).layout == "Text"
}

test "text keeps its own role, if a general placeholder is no nearer" {
  layouts = [
    ("General", layout_with([("a", :content, middle)])),
    ("Text", layout_with([("b", :body, middle)])),
  ]
  expect match_one_slide(layout_with([("a", :body, middle)]), text_in(["a"]), layouts).layout
    == "Text"
}

test "any other filled shape outranks two captions or footers" {
  role: Role = each(:title, :subtitle, :body, :chart, :content)
  minor: Role = each(:caption, :footer)
  before = layout_with([("main", role, top), ("a", minor, left), ("b", minor, right)])
  layouts = [
    ("Minor", layout_with([("a", minor, left), ("b", minor, right)])),
    ("Main", layout_with([("main", role, top)])),
  ]
  content = if role == :chart { sales_chart() } else { words("Up") }
  expect match_one_slide(before, [shape_in("main", content)] + text_in(["a", "b"]), layouts).layout
    == "Main"
  expect match_one_slide(before, text_in(["a", "b"]), layouts).layout == "Minor"
}

test "a footer decides between layouts that each leave out a chart or text" {
  before = layout_with([("graph", :chart, left), ("text", :body, right), ("foot", :footer, bottom)])
  layouts = [
    ("Chart", layout_with([("graph", :chart, left)])),
    ("Text", layout_with([("text", :body, middle), ("foot", :footer, bottom)])),
  ]
  shapes = [shape_in("graph", sales_chart()), shape_in("text", words("Up"))]
  expect match_one_slide(before, shapes, layouts).layout == "Chart"
  expect match_one_slide(before, shapes + text_in(["foot"]), layouts).layout == "Text"
}

test "a caption can still take the one placeholder that body text could have had" {
  before = layout_with([("text", :body, middle), ("source", :caption, bottom)])
  note = ("Note", layout_with([("note", :caption, bottom)]))
  shapes = text_in(["text", "source"])
  expect match_one_slide(before, shapes, [note]).targets == Map.of_pairs([("source", "note")])
  expect match_one_slide(before, shapes, [note, ("One", one_column())]).layout == "One"
}

test "a tie goes to the same name, and then to the first layout" {
  shapes = text_in(["head"])
  expect match_one_slide(one_column(), shapes, [("A", one_column()), ("Old", one_column())]).layout
    == "Old"
  expect match_one_slide(one_column(), shapes, [("B", one_column()), ("A", one_column())]).layout
    == "B"
}

test "a layout may have no placeholders" {
  from = theme_with("Arial", [("Old", one_column())])
  sources = sources_of(Slide { layout: "Old", shapes: text_in(["head"]) }, from)
  expect pairing.pair(sources, Layout {}, from.master).unplaced == 1
  expect match_one_slide(one_column(), text_in(["head"]), [("Blank", Layout {})]).targets.is_empty()
  expect match_one_slide(Layout {}, [], [("One", one_column()), ("Blank", Layout {})]).layout
    == "Blank"
}
