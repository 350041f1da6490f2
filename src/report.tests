import ./deck { Run, Shape }
import ./fixtures {
  black, layout_with, left, loose_shape, master_with, move_one_slide, right, sales_chart, shape_in,
  theme_with, top, white, words,
}
import ./style { Style }
import ./theme { Frame, Layout }

test excerpt {
  "Up\n  and away"                     => `"Up and away"`
  "Up\u{2028}and\u{b}away"             => `"Up and away"`
  "A sentence that goes on for longer" => `"A sentence that goes on for lo..."`
  "a売上売上売上売上売上"              => `"a売上売上売上売上売..."`
  "\u{1b}[2J"                          => "\"\u{fffd}[2J\""
}

test "each concern names its shapes" {
  slide = Slide {
    layout: "Main",
    shapes: [loose_shape(left, words("Up")), loose_shape(right, sales_chart())],
  }

  expect describe(:role_changed(0, :caption, :body), slide)
    == `shape 1 ("Up") went from a caption placeholder to a body placeholder`
  expect describe(:overlap(1, 0), slide) == `shape 2 (bar chart) now overlaps shape 1 ("Up")`
  expect describe(:text_overflows(0), slide) == `shape 1 ("Up") may have more text than fits`
  expect describe(:chart_shrank(1), slide)
    == "shape 2 (bar chart) has less than half the room that it had"
  expect describe(:left_empty("side"), slide) == `placeholder "side" is empty`
}

test "the names of layouts and placeholders can't forge a line" {
  name = "a\nMoved 0 slides."
  slide = Slide { layout: name, shapes: [] }
  shown = "\"a\u{fffd}Moved 0 slides.\""
  expect heading(0, slide, slide) == "Slide 1: {shown} -> {shown}"
  expect describe(:left_empty(name), slide) == "placeholder {shown} is empty"
}

test "a deck that needs no attention gets just the last line" {
  theme = theme_with("Arial", [("Main", Layout {})])
  one = Deck { theme, slides: [Slide { layout: "Main", shapes: [] }] }
  expect report(one, one) == "Moved 1 slide. 0 need attention.\n"
  expect report(Deck { theme }, Deck { theme }) == "Moved 0 slides. 0 need attention.\n"
}

test "white text on a white slide is listed when it shows on a dark one" {
  head = layout_with([("title", :title, top)])
  runs = [Run { text: "Costs " }, Run { text: "margin 40%", style: Style { color: white } }]
  var dark = master_with("Arial")
  dark.background = black
  dark.text.color = white
  (before, after) = move_one_slide(head, [shape_in("title", :text(runs))], head, new_master: dark)
  expect report(before, after) == """
    Slide 1: "Old" -> "New"
      shape 1 ("Costs margin 40%") has hidden text that now shows
    Moved 1 slide. 1 needs attention.

    """
}

test "a chart and its text are listed when the columns are mirrored" {
  old_layout = layout_with([("graph", :chart, left), ("text", :body, right)])
  mirrored = layout_with([("text", :body, left), ("graph", :chart, right)])
  shapes = [shape_in("graph", sales_chart()), shape_in("text", words("More search ads"))]
  (before, after) = move_one_slide(old_layout, shapes, mirrored)
  expect report(before, after) == """
    Slide 1: "Old" -> "New"
      shape 2 ("More search ads") has changed places with shape 1 (bar chart)
    Moved 1 slide. 1 needs attention.

    """
}

test "a label is listed when its chart moves from under it" {
  label = loose_shape(Frame { x: 300, y: 220, width: 170, height: 60 }, words("Record month"))
  wide = layout_with([("graph", :chart, Frame { x: 50, y: 300, width: 900, height: 400 })])
  shapes = [shape_in("graph", sales_chart()), label]
  (before, after) = move_one_slide(layout_with([("graph", :chart, left)]), shapes, wide)
  expect report(before, after) == """
    Slide 1: "Old" -> "New"
      shape 2 ("Record month") was left behind by shape 1 (bar chart)
    Moved 1 slide. 1 needs attention.

    """
}
